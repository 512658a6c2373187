import ./fixtures { pairs }

test "a pair can be written in several ways" {
  line = each("amber soup", "a s", "  AMB\tSo ", "soup amber", "Put the amber lid on the soup tub")
  expect parse(line) == :put(pairs([(:amber, :soup)]))
}

test "no name or abbreviation is mistaken for a command or a filler" (pair: Pair) {
  for length in 1..=8 {
    lid = pair.lid.name.first_bytes(length)
    container = pair.container.name.first_bytes(length)
    expect parse("{lid} {container}") == :put([pair])
    expect parse("{container} {lid}") == :put([pair])
  }
}

expect parse("a s,c j") == :put(pairs([(:amber, :soup), (:cork, :jam)]))
expect parse("swap a, cork and f") == :exchange([:amber, :cork, :foil])
expect parse("lift the hinged lid") == :lift(:hinged)
expect parse("new") == :deal(none) and parse("new 3") == :deal(:office)
expect parse("") == :look

test "each mistake gets its own advice" {
  for line in ["amber", "amber cork", "a s c", "amber soups", "é 汤"] {
    expect parse(line) fails :not_understood
  }

  for line in ["swap", "swap a", "swap a soup"] { expect parse(line) fails :bad_swap }
  for line in ["lift", "lift soup", "lift a c"] { expect parse(line) fails :bad_lift }
  for line in ["new 0", "new 7", "new x", "new 99999999999999999999"] {
    expect parse(line) fails :bad_level
  }
}
