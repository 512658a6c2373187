import random
import ./fixtures {
  Pick, arranged, compromise, fitting_pairs, lid_place, pairs, random_cupboard, soup_puzzle,
}
import ./levels { Level }
import ./search { peaceful_arrangements }

test "a circle can go down the lids' rankings, or up them" {
  expect next_hint(soup_puzzle(), fixtures.best_for_lids())
    == :circle(pairs([(:amber, :soup), (:bamboo, :pie), (:foil, :jam)]))
  expect next_hint(soup_puzzle(), fixtures.best_for_containers())
    == :circle(pairs([(:amber, :soup), (:foil, :jam), (:bamboo, :pie)]))
}

test "without peace, a hint builds on what the player has" {
  expect next_hint(soup_puzzle(), arranged([(:amber, :pie), (:foil, :soup)]))
    == :nudge(Pair { lid: :bamboo, container: :jam })
}

test "from an empty cupboard, nudges make peace and leave the puzzle to solve" {
  puzzle = Puzzle.deal(:student, each(0..20))
  var present = Arrangement()
  while next_hint(puzzle, present) is some(:nudge(pair)) { present.put(pair) }
  expect puzzle.cupboard.is_peaceful(present) and not puzzle.is_won_by(present)
}

test "a winner gets no hint" { expect next_hint(soup_puzzle(), compromise()) is none }

// Each lid takes the next one's container, peace holds, and the lids all gain or all lose.
fn expect_is_circle(cupboard: Cupboard, present: Arrangement, circle: [Pair]) {
  next = present.after(circle)
  expect circle.size >= 2 and cupboard.is_peaceful(next)
  var gains = Set<Bool>()
  for at, pair in circle {
    expect present.lid_of(pair.container) == circle[(at + 1) % circle.size].lid
    gains.add(lid_place(cupboard, pair.lid, next) < lid_place(cupboard, pair.lid, present))
  }

  expect gains.size == 1
}

fn expect_hints_win(puzzle: Puzzle, start: Arrangement) {
  var present = copy start, visited = List<Arrangement>()
  while next_hint(puzzle, present) is some(hint) {
    expect not visited.has(present)
    visited.push(copy present)
    expect hint.pairs().all(pair => puzzle.cupboard.fits(pair))
    expect (hint is :circle(_)) == puzzle.cupboard.is_peaceful(present)
    if hint is :circle(circle) {
      expect_is_circle(puzzle.cupboard, present, circle)
      expect circles.open_circles(puzzle.cupboard, puzzle.peaces, present).has(circle)
    }

    present = present.after(hint.pairs())
  }

  expect puzzle.is_won_by(present)
}

test "hints win from every peaceful arrangement of a deal" {
  puzzle = Puzzle.deal(each(Level.all), each(0..4))
  for peace in puzzle.peaces { expect_hints_win(puzzle, peace) }
}

test "hints win from a muddle" {
  puzzle = Puzzle.deal(each(Level.all), each(4..8))
  fitting = fitting_pairs(puzzle.cupboard)
  var rng = random.new(1)
  for count in 0..=fitting.size {
    expect_hints_win(puzzle, Arrangement.of(rng.sample(fitting, count)))
  }
}

test "hints win in cupboards that weren't made for them" (seed: Int, misfits: List<(Pick, Pick)>) {
  cupboard = random_cupboard(seed, misfits)
  for peace in peaceful_arrangements(cupboard) {
    for pair in peace.pairs {
      if Puzzle.of(cupboard, [:apart(pair)]) is some(puzzle) { expect_hints_win(puzzle, peace) }
    }
  }
}

test "a nudge names a pair of the nearest peace" (level: Level, seed: Int, tried: List<Pair>) {
  set_time_limit(120s)
  puzzle = Puzzle.deal(level, seed)
  present = Arrangement.of(tried.filter(pair => puzzle.cupboard.fits(pair)))
  expect_hints_win(puzzle, present)
  some(:nudge(pair)) = next_hint(puzzle, present) else return
  most_shared = puzzle.peaces.map(peace => peace.pairs.intersection(present.pairs).size).max()
  expect puzzle.peaces.any(
    peace => peace.pairs.has(pair) and most_shared == peace.pairs.intersection(present.pairs).size
  )
}
