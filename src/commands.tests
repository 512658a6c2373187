import ./fixtures { pairs }

test "a pair can be written in several ways" {
  line = each("amber soup", "a s", "  AMB\tSo ", "soup amber", "Put the amber lid on the soup tub")
  expect parse(line) == :put(pairs([(:amber, :soup)]))
}

test "no name or abbreviation is mistaken for a command or a filler" (pair: Pair) {
  for length in 1..=8 {
    lid = pair.lid.name.first_bytes(length)
    container = pair.container.name.first_bytes(length)
    expect parse("{lid} {container}") == :put([pair])
    expect parse("{container} {lid}") == :put([pair])
  }
}

expect parse("a s,c j") == :put(pairs([(:amber, :soup), (:cork, :jam)]))
expect parse("swap a, cork and f") == :swap([:amber, :cork, :foil])
expect parse("lift the hinged lid") == :lift(:hinged)
expect parse("Tape the hinged lid") == :tape(:hinged) and parse("peel, h") == :peel(:hinged)
expect parse("new") == :deal(none) and parse("new 3") == :deal(:office)
expect parse("") == :look

test "any start of a side's name will do" {
  side = each(Side.all)
  expect parse("Propose {side.name.first_bytes(each(1..=10))}") == :propose(side)
}

test "each mistake gets its own advice" {
  for line in [
    "amber", "amber cork", "a s c", "amber soups", "put the lid on", "circles 1", "é 汤",
  ] {
    expect parse(line) fails :not_understood
  }

  for line in ["swap", "swap a", "swap a soup"] { expect parse(line) fails :bad_swap }
  for line in ["lift", "lift soup", "lift a c"] { expect parse(line) fails :bad_lift }
  for line in ["tape", "tape soup", "tape a c", "tape a s"] { expect parse(line) fails :bad_tape }
  for line in ["peel", "peel soup", "peel a c"] { expect parse(line) fails :bad_peel }
  for line in ["new 0", "new 7", "new x", "new level 3", "new 99999999999999999999"] {
    expect parse(line) fails :bad_level
  }

  for line in ["propose", "propose soup", "propose lidss", "propose the lids", "propose l c"] {
    expect parse(line) fails :bad_side
  }

  for line in ["circle", "circle one", "circle 1 1", "circle 1.5", "circle 99999999999999999999x"] {
    expect parse(line) fails :bad_circle
  }
}

const vocabulary = """
  look clear undo hint follow next new help ? quit q exit lift tape peel swap propose circles circle 3
  put the lid on and jar tub
  amber cork jam soup
  """

fn is_keyword(word: Str) -> Bool { vocabulary.lines()[0].words().has(word) }

fn names_just(words: [Str], lids: [Lid], containers: [Container]) -> Bool {
  not lids.is_empty()
    and not words.any(is_keyword)
    and words.filter_map(word => Lid.from_name(word)) == lids
    and words.filter_map(word => Container.from_name(word)) == containers
}

// A move names just what it moves, and any other command is the whole of its line.
fn asks_for(line: Str, command: Command) -> Bool {
  words = line.words().list()
  match command {
    :put(joined) =>
      names_just(words, joined.map(pair => pair.lid), joined.map(pair => pair.container))
    :swap(lids) => words[0] == "swap" and names_just(words[1..], lids, [])
    :lift(lid) => words[0] == "lift" and names_just(words[1..], [lid], [])
    :tape(lid) => words[0] == "tape" and names_just(words[1..], [lid], [])
    :peel(lid) => words[0] == "peel" and names_just(words[1..], [lid], [])
    :clear => words is ["clear"]
    :propose(side) => words is ["propose", start] and side.name.starts_with(start)
    :circles => words is ["circles"]
    :circle(number) =>
      words is ["circle", digits] and digits.to_int() is some(typed) and number == typed
    :undo => words is ["undo"]
    :hint => words is ["hint"]
    :follow => words is ["follow"]
    :look => words is [] | ["look"]
    :deal(none) => words is ["new"]
    :deal(some(level)) => words.join(" ") == "new {level.number()}"
    :next_level => words is ["next"]
    :help => words is ["help"] | ["?"]
    :quit => words is ["quit"] | ["exit"]
  }
}

// Returns a line that's misread, among those that go on from `start` by up to `more` words.
fn misread_line(start: Str, more: Int) -> Text? {
  is_right = asks_for(start, parse(start)) catch _ { true }  // A refusal does nothing.
  if not is_right { return start }
  if more == 0 { return none }
  vocabulary.words().filter_map(word => misread_line("{start} {word}", more - 1)).first()
}

test "no line of up to four words does something that it didn't ask for" {
  set_time_limit(120s)
  expect misread_line("", 4) is none
}

// The commands that README.md and NOTES.md give. Take a new one from there, not from `parse`.
const given_words: List<Text> = [
  "swap", "lift", "tape", "peel", "clear", "propose", "circles", "circle", "undo", "hint", "follow",
  "look", "next", "new", "help", "?", "quit", "exit",
]

// Every word of one or two keys, or of those and a letter, every start of a given word, and
// other programs' commands.
fn stray_words() -> List<Text> {
  keys = List.filled_by(94, at => "{Char(u8('!') + u8(at))}")
  var words = copy keys
  for first in keys {
    for second in keys {
      words.push(first + second)
      for third in "abcdefghijklmnopqrstuvwxyz".chars { words.push("{first}{second}{third}") }
    }
  }

  for word in given_words {
    for length in 1..word.size { words.push(word.first_bytes(length)) }
  }

  words + ["stop", "done", "close", "leave", "reset", "restart", "redo", "back", "show", "hints"]
}

test "no word is a command unless the player is told of it" {
  set_time_limit(120s)
  for word in stray_words() {
    if word.contains(",") or given_words.has(word.lower_ascii()) { continue }
    expect parse(word) fails :not_understood
  }
}
