// Why each hint helps.
part of hints

proof fn one_fewer_is_missing(from: Arrangement, next: Arrangement, goal: Arrangement, pair: Pair) {
  require from.becomes([pair], next), goal.pairs.has(pair), not from.pairs.has(pair)

  claim missing_pairs(next, goal) < missing_pairs(from, goal)
}

// Following the circle keeps the peace, and gets nearer to the goal.
spec fn is_toward(
  cupboard: Cupboard,
  from: Arrangement,
  circle: [Pair],
  goal: Arrangement,
) -> Bool {
  opaque

  every next: Arrangement {
    not from.becomes(circle, next)
      or (cupboard.is_stable(next) and cupboard.gap(next, goal) < cupboard.gap(from, goal))
  }
}

proof fn circle_toward_the_nearest_win_helps(
  puzzle: Puzzle,
  from: Arrangement,
  circle: [Pair],
  goal: Arrangement,
) {
  require puzzle.cupboard.is_stable(from),
    is_circle(from, circle),
    is_toward(puzzle.cupboard, from, circle, goal)
  require any peace in puzzle.peaces { identical(peace, goal) }
  require is_solution(puzzle.cupboard, puzzle.demands, goal)
  require puzzle.cupboard.gap(from, goal) == places_to_win(puzzle, from)

  claim circle_helps(puzzle, from, circle) and every pair in circle { puzzle.cupboard.fits(pair) }

  only_the_circle_moves(from, circle)
  prove puzzle.cupboard.is_stable(from.imagined_after(circle))
  prove every next: Arrangement {
    if from.becomes(circle, next) { favors_one_side(puzzle.cupboard, from, next, circle) }
  } by {
    one_side_gains(puzzle.cupboard, from, next, circle)
  }
}

// If a lid gains, its new container loses, or they would have eloped before. Then that container's
// old lid gains too, or they would elope now. And so on, all the way round.
proof fn one_side_gains(cupboard: Cupboard, from: Arrangement, to: Arrangement, circle: [Pair]) {
  require cupboard.is_stable(from),
    cupboard.is_stable(to),
    is_circle(from, circle),
    from.becomes(circle, to)

  claim favors_one_side(cupboard, from, to, circle)

  only_the_circle_moves(from, circle)
  lids = circle.map(pair => cupboard.lid_gain(pair.lid, from, to))
  containers = circle.map(pair => cupboard.container_gain(pair.container, from, to))
  prove every at in 0..circle.size {
    lids[at] != 0
      and containers[at] != 0
      and (lids[at] < 0 or containers[at] < 0)
      and (containers[at] > 0 or lids[following(at, circle.size)] > 0)
  } by {
    elopes_by_gain(cupboard, from, to, circle[at])
    elopes_by_gain(cupboard, to, from, Pair {
      lid: circle[following(at, circle.size)].lid,
      container: circle[at].container,
    })
  }

  if lids.find_where(gain => gain > 0) is some(start) {
    spreads(lids, start, lids.size - 1)
    spreads(lids, 0, lids.size - 1)  // From the last lid, the gain comes round to the first.
  }
}

proof fn spreads(gains: [Int], start: Int, end: Int) {
  require 0 <= start <= end < gains.size, gains[start] > 0
  require every at in 0..gains.size { gains[at] <= 0 or gains[following(at, gains.size)] > 0 }

  claim every at in start..=end { gains[at] > 0 }
  claim gains[following(end, gains.size)] > 0

  if start < end { spreads(gains, start, end - 1) }
}
