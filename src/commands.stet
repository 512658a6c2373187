// Reads what the player typed.
import ./kitchenware { Container, Lid, Pair }
import ./levels { Level }
import ./sides { Side }

pub type Command =
  | put(List<Pair>)
  | swap(List<Lid>)
  | lift(Lid)
  | tape(Lid)
  | peel(Lid)
  | clear
  | propose(Side)
  | circles
  | circle(Int?)  // It's none if the number is too long for an Int.
  | undo
  | hint
  | follow
  | look
  | deal(Level?)
  | next_level
  | help
  | quit

pub type Mistake =
  | not_understood
  | bad_swap
  | bad_lift
  | bad_tape
  | bad_peel
  | bad_level
  | bad_side
  | bad_circle

// Commands ignore case, and a comma counts as a space.
fn plain(line: Str) -> Text { line.lower_ascii().replace(",", " ") }

pub spec fn says_to_quit(line: Str) -> Bool { plain(line).words().list() is ["quit"] | ["exit"] }

pub fn parse(line: Str) -> Command {
  claim (succeeds and result is :quit) == says_to_quit(line)

  plain_line = plain(line)
  words = plain_line.words().list()
  match words {
    [] | ["look"] => :look
    ["clear"] => :clear
    ["undo"] => :undo
    ["hint"] => :hint
    ["follow"] => :follow
    ["next"] => :next_level
    ["help"] | ["?"] => :help
    ["quit"] | ["exit"] => :quit
    ["new"] => :deal(none)
    ["new", number] => :deal(level_named(number) else fail Mistake.bad_level)
    ["new", ..] => fail Mistake.bad_level
    ["propose", side] => :propose(side_named(side) else fail Mistake.bad_side)
    ["propose", ..] => fail Mistake.bad_side
    ["circles"] => :circles
    ["circle", number] => :circle(circle_number(number))
    ["circle", ..] => fail Mistake.bad_circle
    ["lift", ..] => :lift(parse_lid(words[1..]) else fail Mistake.bad_lift)
    ["tape", ..] => :tape(parse_lid(words[1..]) else fail Mistake.bad_tape)
    ["peel", ..] => :peel(parse_lid(words[1..]) else fail Mistake.bad_peel)
    ["swap", ..] => :swap(parse_lids(words[1..]) else fail Mistake.bad_swap)
    else => :put(parse_pairs(words) else fail Mistake.not_understood)
  }
}

// Skipping the fillers lets the player write "put the amber lid on the soup tub".
fn names_in(words: [Str]) -> List<Str> { words.filter(word => not is_filler(word)) }

fn is_filler(word: Str) -> Bool {
  word is "put" | "the" | "lid" | "on" | "and"
    or Container.all.any(container => container.title == "{container.name} {word}")
}

fn lid_named(prefix: Str) -> Lid? { Lid.all.first_where(lid => lid.name.starts_with(prefix)) }

fn container_named(prefix: Str) -> Container? {
  Container.all.first_where(container => container.name.starts_with(prefix))
}

fn side_named(prefix: Str) -> Side? { Side.all.first_where(side => side.name.starts_with(prefix)) }

fn level_named(number: Str) -> Level? { Level.numbered(try number.to_int()) }

fn circle_number(word: Str) -> Int? {
  word.parse_int() catch problem {
    if problem is :too_large { none } else { fail Mistake.bad_circle }
  }
}

fn pair_named(lid: Str, container: Str) -> Pair? {
  Pair { lid: try lid_named(lid), container: try container_named(container) }
}

fn parse_lid(words: [Str]) -> Lid? {
  [name] = names_in(words) else return none
  lid_named(name)
}

fn parse_pairs(words: [Str]) -> List<Pair>? {
  var pairs = List<Pair>()
  for names in names_in(words).chunks(2) {
    [first, second] = names else return none
    pairs.push(try (pair_named(first, second) else pair_named(second, first)))
  }

  if pairs.size >= 1 { pairs } else { none }
}

fn parse_lids(words: [Str]) -> List<Lid>? {
  var lids = List<Lid>()
  for name in names_in(words) { lids.push(try lid_named(name)) }
  if lids.size >= 2 { lids } else { none }
}
