// The words that the player reads. Each text is whole lines, without the last line feed. The names
// and jokes that fill them in come from the tables in kitchenware, levels and gossip.
import unicode
import ./arrangement { Arrangement }
import ./circles { lids_move_up }
import ./commands { Mistake }
import ./cupboard { Cupboard }
import ./demands { Demand }
import ./game { Game, Refusal }
import ./gossip
import ./kitchenware { Lid, Pair }
import ./levels { Level, level_count }

const screen_width = 80

pub const help = """
  Pair the lids with containers so that nobody elopes and the cook is satisfied.
  A lid and a container elope if each ranks the other ahead of its [partner].
  Anything that's single will take whatever fits. Something may be left over.
  Par is the fewest moves that win by "propose" and "circle" alone.

    amber soup     put a lid on a container, leaving their old partners single
    a s, c j       the same, by first letters, and several at once
    swap a c f     each lid takes the next one's container, in a circle
    lift amber     take a lid off
    tape amber     keep a lid where it is, until you "peel amber"
    clear          take all the lids off, unless they're taped
    propose lids   make the peace that's best for the lids, or for the containers
    circles        list the circles of exchanges that keep the peace
    circle 2       take one of them
    undo           take back a move
    hint           show a step toward peace, or from there, a circle of exchanges
    follow         do what the hint said
    look           show the cupboard again
    next           go on to the next level
    new, new 3     open another cupboard, at this level or any from 1 to {level_count}
    help, quit
  """

pub fn welcome(first_screen: Str) -> Text { "THE LIDS WANT A DIVORCE\n\n{help}\n\n{first_screen}" }

pub fn farewell(game: Game) -> Text {
  if game.is_won() {
    "You close the cupboard. Not a rattle."
  } else {
    "You close the cupboard. Something falls over inside."
  }
}

pub fn screen(level: Level, seed: Int, game: Game) -> Text {
  heading = "== Level {level.number()}: {level.title} (seed {seed}) =="
  shown = "{heading} moves {game.moves_made}, par {game.puzzle.par}\n{board(game)}"
  if game.is_won() { "{shown}\n{advice_after_a_win(level)}" } else { shown }
}

fn advice_after_a_win(level: Level) -> Text {
  if level.next() is some(next) { return "Type \"next\" for {next.title}." }
  `That was the last level. Type "new" for another cupboard, or "quit".`
}

fn board(game: Game) -> Text {
  cupboard = game.puzzle.cupboard
  var parts: List<Text> = [
    "LIDS, and the containers that they fit, favorite first",
    lid_table(cupboard, game.present),
    "CONTAINERS, and the lids that fit them, favorite first",
    container_table(cupboard, game.present),
  ]
  taped = game.taped.pairs.map(pair => pair.lid.name).sorted()
  if not taped.is_empty() { parts.push("TAPED DOWN: {taped.join(", ")}") }
  parts.append(["THE COOK DEMANDS", checklist(game), verdict(game)])
  parts.join("\n")
}

fn indented_table(rows: [List<Text>]) -> Text {
  unicode.format_table(rows, []).lines().map(line => "  {line}").join("\n")
}

fn marked(name: Str, is_partner: Bool) -> Text {
  if is_partner { "[{name}]" } else { name }
}

fn lid_table(cupboard: Cupboard, present: Arrangement) -> Text {
  indented_table(cupboard.lids.map((lid, ranking) => {
    choices = ranking.map(choice => marked(choice.name, present.container_of(lid) == choice))
    row: List<Text> = [
      lid.name,
      lid.qualities.map(quality => quality.name).join(", "),
      choices.join(" "),
    ]
    row
  }))
}

fn container_table(cupboard: Cupboard, present: Arrangement) -> Text {
  indented_table(cupboard.containers.map((container, ranking) => {
    choices = ranking.map(choice => marked(choice.name, present.lid_of(container) == choice))
    row: List<Text> = [container.title, choices.join(" ")]
    row
  }))
}

fn checklist(game: Game) -> Text {
  game.puzzle.demands
    .map(demand => {
      mark = if demand.is_met(game.puzzle.cupboard, game.present) { "x" } else { " " }
      "  [{mark}] {demand_text(demand)}"
    })
    .join("\n")
}

fn demand_text(demand: Demand) -> Text {
  reason = match demand {
    :covered(_, _) => return first_sentence(demand)
    :apart(pair) => gossip.offense(pair.lid)
    :pampered_lid(lid, _) => gossip.lid_plea(lid)
    :pampered_container(container, _) => gossip.container_plea(container)
  }

  "{first_sentence(demand)} {reason}"
}

fn first_sentence(demand: Demand) -> Text {
  match demand {
    :covered(container, quality) =>
      "Keep the {container.title} covered by something {quality.name}."
    :apart(Pair { lid, container }) => "Keep the {lid.name} lid off the {container.title}."
    :pampered_lid(lid, top) => "Give the {lid.name} lid {favorites(top)}."
    :pampered_container(container, top) => "Give the {container.title} {favorites(top)}."
  }
}

fn favorites(top: Size) -> Text {
  if top == 1 { "its first choice" } else { "one of its top {top}" }
}

fn verdict(game: Game) -> Text {
  if game.is_won() {
    hints = if game.hints_taken == 0 {
      "no hints"
    } else {
      game.hints_taken.with_noun("hint", "hints")
    }

    return "YOU WIN, with {hints}! Nobody wants a divorce, and dinner is served.\n{score(game)}"
  }

  elopements = game.puzzle.cupboard.elopements(game.present)
  if elopements.is_empty() {
    return "PEACE: nobody would elope. But the cook is still tapping a spoon."
  }

  if game.present.pairs.is_empty() {
    return "ELOPING: everyone is single, so any two that fit would run off together."
  }

  "ELOPING, since both would be happier\n{scandals(elopements)}"
}

fn score(game: Game) -> Text {
  moves = game.moves_made.with_noun("move", "moves")
  over = game.moves_made - game.puzzle.par
  if over == 0 { return "That took {moves}: par." }
  "That took {moves}: {over.abs()} {if over > 0 { "over" } else { "under" }} par."
}

fn scandals(elopements: [Pair]) -> Text {
  elopements
    .group_by(pair => pair.lid)
    .map((lid, pairs) => {
      "  {lid.name} would {gossip.getaway(lid)} with {either(pairs.map(pair => pair.container.name))}."
    })
    .join("\n")
}

fn either(names: [Str]) -> Text {
  require names.size >= 1

  last = names.size - 1
  if last == 0 { names[last] } else { "{names[..last].join(", ")} or {names[last]}" }
}

// Fails unless there's peace.
pub fn circle_list(game: Game) -> Text {
  var lines: List<Text> = ["CIRCLES that keep the peace"]
  for at, circle in game.circles() {
    side = if lids_move_up(game.puzzle.cupboard, game.present, circle) {
      "lids"
    } else {
      "containers"
    }

    lines.push("  {at + 1}. The {side} move up:")
    exchanges = circle.map(pair => "{pair.lid.name} to {pair.container.name}")
    lines.append(wrapped_list("     ", exchanges))
    for effect in effects(game, circle) { lines.push("     {effect}") }
  }

  lines.push(`Take one by its number, as in "circle 1".`)
  lines.join("\n")
}

// Separates the items with commas, and breaks each line after the last comma that fits.
fn wrapped_list(indent: Str, items: [Text]) -> List<Text> {
  var lines = List<Text>()
  for at, item in items {
    piece = if at + 1 < items.size { "{item}," } else { item }
    if edit lines.last() is some(line) and line.size + 1 + piece.size <= screen_width {
      line.add(" {piece}")
    } else {
      lines.push("{indent}{piece}")
    }
  }

  lines
}

// A line for each demand that the circle would newly meet or newly break.
fn effects(game: Game, circle: [Pair]) -> List<Text> {
  next = game.present.after(circle)
  game.puzzle.demands.filter_map(demand => {
    will_be_met = demand.is_met(game.puzzle.cupboard, next)
    if will_be_met == demand.is_met(game.puzzle.cupboard, game.present) { return none }
    "{if will_be_met { "meets" } else { "breaks" }}: {first_sentence(demand)}"
  })
}

pub fn hint_text(game: Game) -> Text {
  hint = game.hint else return "You've already won. Don't touch anything."
  match (hint.lid_to_peel, hint.step) {
    (some(lid), _) => """
      HINT: the next step would move the {lid.name} lid, so peel its tape off first.
      Type "follow", or "peel {lid.name}".
      """
    (none, :nudge(pair)) => """
      HINT: make peace first. Try the {pair.lid.name} lid on the {pair.container.title}.
      Type "follow", or "{pair.lid.name} {pair.container.name}".
      """
    (none, :circle(pairs, number)) => circle_text(game, pairs, number)
  }
}

fn circle_text(game: Game, circle: [Pair], number: Int) -> Text {
  Game { puzzle, present, .. } = game
  exchanges = circle.map(pair => {
    holder = present.lid_of(pair.container) else panic("a circle only has covered containers")
    row: List<Text> = [pair.lid.name, "takes the {pair.container.title}", "from {holder.name}"]
    row
  })

  details = [indented_table(exchanges)] + effects(game, circle).map(effect => "  {effect}")
  mood = if lids_move_up(puzzle.cupboard, present, circle) {
    "The lids move up, the containers make do"
  } else {
    "The containers move up, the lids make do"
  }

  """
    HINT: a circle of exchanges (circle {number})
    {details.join("\n")}
    {mood}, and still nobody elopes.
    Type "follow", or "swap {circle.map(pair => pair.lid.name).join(" ")}".
    """
}

// This answers both a word that isn't a number and a number that isn't listed.
const circle_advice = `Name a circle by its number. Type "circles" to list them.`

pub fn mistake_text(mistake: Mistake) -> Text {
  match mistake {
    :not_understood => `Name a lid and a container, as in "amber soup", or type "help".`
    :bad_swap => `Name two or more lids, as in "swap amber cork".`
    :bad_lift => `Name one lid, as in "lift amber".`
    :bad_tape => `Name one lid, as in "tape amber".`
    :bad_peel => `Name one lid, as in "peel amber".`
    :bad_level => "The levels go from 1 to {level_count}, as in \"new 3\"."
    :bad_side => `Type "propose lids" or "propose containers".`
    :bad_circle => circle_advice
  }
}

pub fn refusal_text(refusal: Refusal) -> Text {
  match refusal {
    :no_such_lid(lid) => "There's no {lid.name} lid in this cupboard."
    :no_such_container(container) => "There's no {container.title} in this cupboard."
    :misfit(pair) =>
      "The {pair.lid.name} lid doesn't fit the {pair.container.title}, however hard you press."
    :loose_lid(lid) => "The {lid.name} lid isn't on anything."
    :repeated_lid(lid) => "The {lid.name} lid can only be in a circle once."
    :taped_lid(lid) => "The {lid.name} lid is taped down."
    :nothing_to_undo => "There's nothing to undo."
    :no_hint_to_follow => "Ask for a \"hint\" first."
    :no_peace => `Make peace first, by hand or by "propose lids".`
    :no_such_circle => circle_advice
  }
}
