import crc
import ./fixtures { fitting_pairs, love_triangle, place, spare_lid }
import ./sides { Side }

test "demands that no peaceful arrangement meets don't make a puzzle" {
  expect Puzzle.of(spare_lid(), [:covered(:soup, :heatproof)]) is none
  expect Puzzle.of(love_triangle(), [:covered(:soup, :heatproof)]) is not none
}

test "a deal suits its level, and has one or two solutions" {
  level = each(Level.all)
  puzzle = Puzzle.deal(level, each(Int.min_value(), -1, 0, 1, Int.max_value()))
  expect puzzle.demands.size == level.demands and puzzle.peaces.size >= level.peaces
  expect puzzle.peaces.count(peace => puzzle.is_won_by(peace)) is 1 | 2
}

test "a seed decides the deal" {
  expect Puzzle.deal(:office, 7) == Puzzle.deal(:office, 7)
  expect Puzzle.deal(:office, 7) != Puzzle.deal(:office, 8)
}

test "the order of the demands doesn't make another puzzle, but that of a ranking does" {
  puzzle = Puzzle.deal(:office, 7)
  reordered = Puzzle.of(puzzle.cupboard, puzzle.demands.reversed()) else panic("it can be won")
  expect reordered.is_same_as(puzzle) and reordered.demands != puzzle.demands

  var cupboard = love_triangle()
  first = Puzzle.of(cupboard, []) else panic("there are no demands")
  cupboard.containers[:jam] = [:foil, :bamboo, :amber]
  expect Puzzle.of(cupboard, []) is some(second) and not second.is_same_as(first)
}

// A seed that was passed to a friend has to mean the same in a later version.
test "the first seeds of each level deal what they always have" {
  checksums = Level.all.map(level => {
    deals = List.filled_by(10, seed => Puzzle.deal(level, seed))
    crc.crc32(0, deals.map(puzzle => "{puzzle.cupboard} {puzzle.demands}").join("\n"))
  })

  expect checksums == [3469321688, 2647422854, 874073262, 3145316602, 595594217, 4074721995]
}

test "at each level, the cook may want the soup tub leakproof, as in the spec" {
  level = each(Level.all)
  expect any seed in 0..50 {
    Puzzle.deal(level, seed).demands.has(:covered(:soup, :leakproof))
  }
}

fn is_best_for_lids(puzzle: Puzzle, best: Arrangement) -> Bool {
  puzzle.peaces.all(other => puzzle.cupboard.lids.all((lid, ranking) => {
    place(ranking, best.container_of(lid)) <= place(ranking, other.container_of(lid))
  }))
}

fn is_best_for_containers(puzzle: Puzzle, best: Arrangement) -> Bool {
  puzzle.peaces.all(other => puzzle.cupboard.containers.all((container, ranking) => {
    place(ranking, best.lid_of(container)) <= place(ranking, other.lid_of(container))
  }))
}

test "each side proposes the peace that's best for all of its members" {
  puzzle = Puzzle.deal(each(Level.all), each(0..10))
  expect is_best_for_lids(puzzle, Side.lids.best_peace(puzzle.cupboard, puzzle.peaces))
  expect is_best_for_containers(puzzle, Side.containers.best_peace(puzzle.cupboard, puzzle.peaces))
}

// The promises of NOTES.md, in their own words and without the cook's code.
fn expect_fair_deal(level: Level, seed: Int) {
  puzzle = Puzzle.deal(level, seed)
  cupboard = puzzle.cupboard
  expect cupboard.lids.size == level.lids and cupboard.containers.size == level.containers
  expect puzzle.demands.size == level.demands and puzzle.peaces.size >= level.peaces
  expect cupboard.containers.has(:soup)

  fitting = fitting_pairs(cupboard)
  for lid, ranking in cupboard.lids {
    expect 2 <= ranking.size == fitting.count(pair => pair.lid == lid)
  }

  for container, ranking in cupboard.containers {
    expect 2 <= ranking.size == fitting.count(pair => pair.container == container)
  }

  solutions = puzzle.peaces.filter(peace => puzzle.is_won_by(peace))
  losers = puzzle.peaces.filter(peace => not puzzle.is_won_by(peace))
  expect solutions.size is 1 | 2
  expect losers.any(loser => is_best_for_lids(puzzle, loser))
  expect losers.any(loser => is_best_for_containers(puzzle, loser))
  for demand in puzzle.demands {
    expect losers.any(
      loser => puzzle.demands.filter(other => not other.is_met(cupboard, loser)) == [demand]
    )
  }
}

test "the first deals of each level keep their promises" {
  set_time_limit(120s)
  expect_fair_deal(each(Level.all), each(0..50))
}

test "any deal keeps its promises" (level: Level, seed: Int) {
  set_time_limit(120s)
  expect_fair_deal(level, seed)
}
