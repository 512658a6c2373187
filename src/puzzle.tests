import ./fixtures { love_triangle, spare_lid }

test "demands that no peaceful arrangement meets don't make a puzzle" {
  expect Puzzle.of(spare_lid(), [:covered(:soup, :heatproof)]) is none
  expect Puzzle.of(love_triangle(), [:covered(:soup, :heatproof)]) is not none
}

test "a deal suits its level, and has one or two solutions" {
  level = each(Level.all)
  puzzle = Puzzle.deal(level, each(Int.min_value(), -1, 0, 1, Int.max_value()))
  expect puzzle.demands.size == level.demands and puzzle.peaces.size >= level.peaces
  expect puzzle.peaces.count(peace => puzzle.is_won_by(peace)) is 1 | 2
}

test "a seed decides the deal" {
  expect Puzzle.deal(:office, 7) == Puzzle.deal(:office, 7)
  expect Puzzle.deal(:office, 7) != Puzzle.deal(:office, 8)
}
