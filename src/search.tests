import ./fixtures { Pick, arranged, fitting_pairs, love_triangle, random_cupboard, spare_lid }
import ./levels { Level }
import ./puzzle { Puzzle }

fn expect_finds(cupboard: Cupboard, expected: [Arrangement]) {
  found = peaceful_arrangements(cupboard)
  expect found.size == expected.size and expected.all(arrangement => found.has(arrangement))
}

test "finds the compromise as well as both extremes" {
  expect_finds(love_triangle(), [
    fixtures.best_for_lids(),
    fixtures.compromise(),
    fixtures.best_for_containers(),
  ])
}

test "finds a peace that leaves a lid over" {
  expect_finds(spare_lid(), [arranged([(:amber, :soup), (:bamboo, :jam)])])
}

fn every_arrangement(cupboard: Cupboard) -> List<Arrangement> {
  var found: List<Arrangement> = [Arrangement()]
  for pair in fitting_pairs(cupboard) {
    with_room = found.filter(
      smaller => smaller.container_of(pair.lid) is none and smaller.lid_of(pair.container) is none
    )
    found.append(with_room.map(smaller => smaller.after([pair])))
  }

  found
}

expect every_arrangement(random_cupboard(0, [])).size == 209

test "matches trying every arrangement" (seed: Int, misfits: List<(Pick, Pick)>) {
  cupboard = random_cupboard(seed, misfits)
  expect_finds(cupboard, every_arrangement(cupboard).filter(tried => cupboard.is_peaceful(tried)))
}

// Tries every way to add some of the pairs, without holding them all at once.
fn peaces_among(cupboard: Cupboard, chosen: Arrangement, pairs: [Pair]) -> List<Arrangement> {
  pair = pairs.first() else {
    has_lovers = cupboard.lids.any((lid, ranking) => {
      ranking.any(container => cupboard.would_elope(chosen, Pair { lid, container }))
    })

    return if has_lovers { [] } else { [copy chosen] }
  }

  free = pairs.filter(other => other.lid != pair.lid and other.container != pair.container)
  peaces_among(cupboard, chosen, pairs[1..]) + peaces_among(cupboard, chosen.after([pair]), free)
}

test "matches trying every arrangement of a dealt cupboard, at each level" {
  set_time_limit(120s)
  cupboard = Puzzle.deal(each(Level.all), each(0..3)).cupboard
  expect_finds(cupboard, peaces_among(cupboard, Arrangement(), fitting_pairs(cupboard)))
}

// A hint's ties go by this order, so changing it would change the hints.
test "the peaces come in alphabetical order of each lid's container in turn" {
  puzzle = Puzzle.deal(each(Level.all), each(0..5))
  spellings = puzzle.peaces.map(peace => {
    peace.pairs.keys().sorted_by(pair => pair.lid.name).map(pair => pair.container.name).join(" ")
  })

  expect spellings.is_sorted()
}
