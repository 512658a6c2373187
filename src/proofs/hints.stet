// Why each hint helps.
part of hints

proof fn one_fewer_is_missing(from: Arrangement, next: Arrangement, goal: Arrangement, pair: Pair) {
  require from.becomes([pair], next), goal.pairs.has(pair), not from.pairs.has(pair)

  claim missing_pairs(next, goal) < missing_pairs(from, goal)
}

proof fn peace_has_a_new_pair(cupboard: Cupboard, from: Arrangement, peace: Arrangement) {
  require every held in from.pairs { cupboard.fits(held) }
  require not cupboard.is_stable(from), cupboard.is_stable(peace)

  claim any new in peace.pairs { not from.pairs.has(new) }
}

proof fn pair_of_the_nearest_peace_helps(
  puzzle: Puzzle,
  from: Arrangement,
  tape: Arrangement,
  pair: Pair,
  goal: Arrangement,
) {
  require every held in tape.pairs { from.pairs.has(held) }
  require any peace in puzzle.peaces { identical(peace, goal) }
  require keeps_tape_of_a_best_win(puzzle, tape, goal),
    goal.pairs.has(pair),
    not from.pairs.has(pair)
  require missing_pairs(from, goal) == pairs_to_peace(puzzle, from, tape)

  claim nudge_helps(puzzle, from, tape, pair)

  prove every next: Arrangement {
    if from.becomes([pair], next) {
      missing_pairs(next, goal) < missing_pairs(from, goal)
        and keeps_tape_of_a_best_win(puzzle, tape, next)
    }
  } by {
    one_fewer_is_missing(from, next, goal, pair)
    prove every held in tape.pairs { next.pairs.has(held) or not goal.pairs.has(held) }
  }
}

proof fn only_a_win_equals_a_win(puzzle: Puzzle, other: Arrangement, win: Arrangement) {
  require is_solution(puzzle.cupboard, puzzle.demands, win)

  claim other != win or is_solution(puzzle.cupboard, puzzle.demands, other)
}

proof fn circle_toward_the_nearest_win_helps(
  puzzle: Puzzle,
  from: Arrangement,
  tape: Arrangement,
  circle: [Pair],
  goal: Arrangement,
) {
  require every held in tape.pairs { from.pairs.has(held) }
  require lies_between(puzzle.cupboard, from, from.imagined_after(circle), goal)
  require puzzle.cupboard.is_stable(from), is_open(puzzle.cupboard, from, circle)
  require any peace in puzzle.peaces { identical(peace, goal) }
  require is_best_win(puzzle, tape, goal)
  require puzzle.cupboard.gap(from, goal) == places_to_win(puzzle, from, tape)

  claim circle_helps(puzzle, from, tape, circle)
    and every pair in circle { puzzle.cupboard.fits(pair) }

  open_circle_keeps_the_peace(puzzle.cupboard, from, circle)
  between_is_nearer(puzzle.cupboard, from, from.imagined_after(circle), goal)
  prove every next: Arrangement {
    if from.becomes(circle, next) {
      puzzle.cupboard.gap(next, goal) < puzzle.cupboard.gap(from, goal)
    }
  } by {
    equals_stand_alike(puzzle.cupboard, from.imagined_after(circle), next, goal)
  }

  prove every next: Arrangement {
    if from.becomes(circle, next) { favors_one_side(puzzle.cupboard, from, next, circle) }
  } by {
    one_side_gains(puzzle.cupboard, from, next, circle)
  }

  // The circle stays on the way to the goal, so it moves no taped lid that the goal keeps.
  shared_pairs_stay(puzzle.cupboard, from, from.imagined_after(circle), goal)
  prove every next: Arrangement {
    if from.becomes(circle, next) { keeps_tape_of_a_best_win(puzzle, tape, next) }
  } by {
    prove every held in tape.pairs { next.pairs.has(held) or not goal.pairs.has(held) }
  }
}

// A lid that has the same container in two peaces has it in any peace between them.
proof fn shared_pairs_stay(
  cupboard: Cupboard,
  from: Arrangement,
  middle: Arrangement,
  to: Arrangement,
) {
  require cupboard.is_stable(from), cupboard.is_stable(middle)
  require lies_between(cupboard, from, middle, to)

  claim every held in from.pairs { middle.pairs.has(held) or not to.pairs.has(held) }

  same_things_are_single(cupboard, from, middle)
  prove every held in from.pairs {
    every new in middle.pairs {
      if to.pairs.has(held) and held.lid == new.lid { held == new }
    }
  } by {
    has_no_ties(cupboard, held, new)
  }
}

// If a lid gains, its new container loses, or they would have eloped before. Then that container's
// old lid gains too, or they would elope now. And so on, all the way round.
proof fn one_side_gains(cupboard: Cupboard, from: Arrangement, to: Arrangement, circle: [Pair]) {
  require cupboard.is_stable(from),
    cupboard.is_stable(to),
    is_circle(from, circle),
    from.becomes(circle, to)

  claim favors_one_side(cupboard, from, to, circle)

  only_the_circle_moves(from, circle)
  lids = circle.map(pair => cupboard.lid_gain(pair.lid, from, to))
  containers = circle.map(pair => cupboard.container_gain(pair.container, from, to))
  prove every at in 0..circle.size {
    lids[at] != 0
      and containers[at] != 0
      and (lids[at] < 0 or containers[at] < 0)
      and (containers[at] > 0 or lids[following(at, circle.size)] > 0)
  } by {
    elopes_by_gain(cupboard, from, to, circle[at])
    elopes_by_gain(cupboard, to, from, Pair {
      lid: circle[following(at, circle.size)].lid,
      container: circle[at].container,
    })
  }

  if lids.find_where(gain => gain > 0) is some(start) {
    spreads(lids, start, lids.size - 1)
    spreads(lids, 0, lids.size - 1)  // From the last lid, the gain comes round to the first.
  }
}

proof fn spreads(gains: [Int], start: Int, end: Int) {
  require 0 <= start <= end < gains.size, gains[start] > 0
  require every at in 0..gains.size { gains[at] <= 0 or gains[following(at, gains.size)] > 0 }

  claim every at in start..=end { gains[at] > 0 }
  claim gains[following(end, gains.size)] > 0

  if start < end { spreads(gains, start, end - 1) }
}
