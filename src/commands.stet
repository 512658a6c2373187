// Reads what the player typed.
import ./kitchenware { Container, Lid, Pair }
import ./levels { Level }
import ./sides { Side }

pub type Command =
  | put(List<Pair>)
  | swap(List<Lid>)
  | lift(Lid)
  | tape(Lid)
  | peel(Lid)
  | clear
  | propose(Side)
  | circles
  | circle(Int?)  // It's none if the number is too long for an Int.
  | undo
  | hint
  | follow
  | look
  | deal(Level?)
  | next_level
  | help
  | quit

pub table Mistake | message: Str {
  not_understood  | `Name a lid and a container, as in "amber soup", or type "help".`
  bad_swap        | `Name two or more lids, as in "swap amber cork".`
  bad_lift        | `Name one lid, as in "lift amber".`
  bad_tape        | `Name one lid, as in "tape amber".`
  bad_peel        | `Name one lid, as in "peel amber".`
  bad_level       | `The levels go from 1 to 6, as in "new 3".`
  bad_side        | `Type "propose lids" or "propose containers".`
  bad_circle      | `Name a circle by its number. Type "circles" to list them.`
}

pub const help = """
  Pair the lids with containers so that nobody elopes and the cook is satisfied.
  A lid and a container elope if each ranks the other ahead of its [partner].
  Anything that's single will take whatever fits. Something may be left over.
  Par is the fewest moves that win by "propose" and "circle" alone.

    amber soup     put a lid on a container, leaving their old partners single
    a s, c j       the same, by first letters, and several at once
    swap a c f     each lid takes the next one's container, in a circle
    lift amber     take a lid off
    tape amber     keep a lid where it is, until you "peel amber"
    clear          take all the lids off, unless they're taped
    propose lids   make the peace that's best for the lids, or for the containers
    circles        list the circles of exchanges that keep the peace
    circle 2       take one of them
    undo           take back a move
    hint           show a step toward peace, or from there, a circle of exchanges
    follow         do what the hint said
    look           show the cupboard again
    next           go on to the next level
    new, new 3     open another cupboard, at this level or any from 1 to 6
    help, quit
  """

// Commands ignore case, and a comma counts as a space.
fn plain(line: Str) -> Text { line.lower_ascii().replace(",", " ") }

pub spec fn says_to_quit(line: Str) -> Bool { plain(line).words().list() is ["quit"] | ["exit"] }

pub fn parse(line: Str) -> Command {
  claim (succeeds and result is :quit) == says_to_quit(line)

  plain_line = plain(line)
  words = plain_line.words().list()
  match words {
    [] | ["look"] => :look
    ["clear"] => :clear
    ["undo"] => :undo
    ["hint"] => :hint
    ["follow"] => :follow
    ["next"] => :next_level
    ["help"] | ["?"] => :help
    ["quit"] | ["exit"] => :quit
    ["new"] => :deal(none)
    ["new", number] => :deal(level_named(number) else fail Mistake.bad_level)
    ["new", ..] => fail Mistake.bad_level
    ["propose", side] => :propose(side_named(side) else fail Mistake.bad_side)
    ["propose", ..] => fail Mistake.bad_side
    ["circles"] => :circles
    ["circle", number] => :circle(circle_number(number))
    ["circle", ..] => fail Mistake.bad_circle
    ["lift", ..] => :lift(parse_lid(words[1..]) else fail Mistake.bad_lift)
    ["tape", ..] => :tape(parse_lid(words[1..]) else fail Mistake.bad_tape)
    ["peel", ..] => :peel(parse_lid(words[1..]) else fail Mistake.bad_peel)
    ["swap", ..] => :swap(parse_lids(words[1..]) else fail Mistake.bad_swap)
    else => :put(parse_pairs(words) else fail Mistake.not_understood)
  }
}

// Skipping the fillers lets the player write "put the amber lid on the soup tub".
fn names_in(words: [Str]) -> List<Str> { words.filter(word => not is_filler(word)) }

fn is_filler(word: Str) -> Bool {
  word is "put" | "the" | "lid" | "on" | "and"
    or Container.all.any(container => container.title == "{container.name} {word}")
}

fn lid_named(prefix: Str) -> Lid? { Lid.all.first_where(lid => lid.name.starts_with(prefix)) }

fn container_named(prefix: Str) -> Container? {
  Container.all.first_where(container => container.name.starts_with(prefix))
}

fn side_named(prefix: Str) -> Side? { Side.all.first_where(side => side.name.starts_with(prefix)) }

fn level_named(number: Str) -> Level? { Level.numbered(try number.to_int()) }

fn circle_number(word: Str) -> Int? {
  word.parse_int() catch problem {
    if problem is :too_large { none } else { fail Mistake.bad_circle }
  }
}

fn pair_named(lid: Str, container: Str) -> Pair? {
  Pair { lid: try lid_named(lid), container: try container_named(container) }
}

fn parse_lid(words: [Str]) -> Lid? {
  [name] = names_in(words) else return none
  lid_named(name)
}

fn parse_pairs(words: [Str]) -> List<Pair>? {
  var pairs = List<Pair>()
  for names in names_in(words).chunks(2) {
    [first, second] = names else return none
    pairs.push(try (pair_named(first, second) else pair_named(second, first)))
  }

  if pairs.size >= 1 { pairs } else { none }
}

fn parse_lids(words: [Str]) -> List<Lid>? {
  var lids = List<Lid>()
  for name in names_in(words) { lids.push(try lid_named(name)) }
  if lids.size >= 2 { lids } else { none }
}
