// Why each hint helps.
part of hints

proof fn one_fewer_is_missing(from: Arrangement, next: Arrangement, goal: Arrangement, pair: Pair) {
  require from.becomes([pair], next), goal.pairs.has(pair), not from.pairs.has(pair)

  claim missing_pairs(next, goal) < missing_pairs(from, goal)
}

proof fn peace_has_a_new_pair(cupboard: Cupboard, from: Arrangement, peace: Arrangement) {
  require every held in from.pairs { cupboard.fits(held) }
  require not cupboard.is_stable(from), cupboard.is_stable(peace)

  claim any new in peace.pairs { not from.pairs.has(new) }
}

proof fn pair_of_the_nearest_peace_helps(
  puzzle: Puzzle,
  from: Arrangement,
  tape: Arrangement,
  pair: Pair,
  goal: Arrangement,
) {
  require every held in tape.pairs { from.pairs.has(held) }
  require any peace in puzzle.peaces { identical(peace, goal) }
  require keeps_good_tape(puzzle, tape, goal), goal.pairs.has(pair), not from.pairs.has(pair)
  require missing_pairs(from, goal) == pairs_to_peace(puzzle, from, tape)

  claim nudge_helps(puzzle, from, tape, pair)

  prove every next: Arrangement {
    if from.becomes([pair], next) {
      missing_pairs(next, goal) < missing_pairs(from, goal) and keeps_good_tape(puzzle, tape, next)
    }
  } by {
    one_fewer_is_missing(from, next, goal, pair)
    prove every held in tape.pairs { next.pairs.has(held) or not goal.pairs.has(held) }
  }
}

// Following the circle keeps the peace, and gets nearer to the goal.
spec fn is_toward(
  cupboard: Cupboard,
  from: Arrangement,
  circle: [Pair],
  goal: Arrangement,
) -> Bool {
  opaque

  every next: Arrangement {
    not from.becomes(circle, next)
      or (cupboard.is_stable(next) and cupboard.gap(next, goal) < cupboard.gap(from, goal))
  }
}

spec fn is_nearer_neighbor(
  cupboard: Cupboard,
  from: Arrangement,
  next: Arrangement,
  goal: Arrangement,
) -> Bool {
  is_neighbor(cupboard, from, next) and cupboard.gap(next, goal) < cupboard.gap(from, goal)
}

spec fn is_part_of(from: Arrangement, circle: [Pair], to: Arrangement) -> Bool {
  is_circle(from, circle) and every pair in circle { to.pairs.has(pair) }
}

proof fn neighbor_has_a_new_pair(cupboard: Cupboard, from: Arrangement, to: Arrangement) {
  require cupboard.is_stable(from), is_neighbor(cupboard, from, to)

  claim any new in to.pairs { not from.pairs.has(new) }
}

proof fn some_neighbor_is_nearer_the_win(puzzle: Puzzle, from: Arrangement, goal: Arrangement) {
  require puzzle.cupboard.is_stable(from), not is_solution(puzzle.cupboard, puzzle.demands, from)
  require is_solution(puzzle.cupboard, puzzle.demands, goal)

  claim any peace in puzzle.peaces { is_nearer_neighbor(puzzle.cupboard, from, peace, goal) }

  cupboard = puzzle.cupboard
  some_neighbor_is_on_the_way(cupboard, puzzle.peaces, from, goal)
  prove every peace in puzzle.peaces {
    if is_neighbor(cupboard, from, peace) and lies_between(cupboard, from, peace, goal) {
      is_nearer_neighbor(cupboard, from, peace, goal)
    }
  } by {
    between_is_nearer(cupboard, from, peace, goal)
  }
}

proof fn circle_of_a_neighbor_is_toward(
  cupboard: Cupboard,
  from: Arrangement,
  circle: [Pair],
  neighbor: Arrangement,
  goal: Arrangement,
) {
  require cupboard.is_stable(from),
    is_nearer_neighbor(cupboard, from, neighbor, goal),
    is_part_of(from, circle, neighbor)

  claim from.becomes(circle, neighbor) and is_toward(cupboard, from, circle, goal)

  one_circle_reaches_a_neighbor(cupboard, from, circle, neighbor)
  prove every next: Arrangement {
    if from.becomes(circle, next) {
      cupboard.is_stable(next) and cupboard.gap(next, goal) < cupboard.gap(from, goal)
    }
  } by {
    equals_stand_alike(cupboard, neighbor, next, goal)
  }
}

proof fn circle_toward_the_nearest_win_helps(
  puzzle: Puzzle,
  from: Arrangement,
  tape: Arrangement,
  circle: [Pair],
  goal: Arrangement,
) {
  require every held in tape.pairs { from.pairs.has(held) }
  require lies_between(puzzle.cupboard, from, from.imagined_after(circle), goal)
  require puzzle.cupboard.is_stable(from),
    is_circle(from, circle),
    is_toward(puzzle.cupboard, from, circle, goal)
  require any peace in puzzle.peaces { identical(peace, goal) }
  require is_best_win(puzzle, tape, goal)
  require puzzle.cupboard.gap(from, goal) == places_to_win(puzzle, from, tape)

  claim circle_helps(puzzle, from, tape, circle)
    and every pair in circle { puzzle.cupboard.fits(pair) }

  only_the_circle_moves(from, circle)
  prove puzzle.cupboard.is_stable(from.imagined_after(circle))
  prove every next: Arrangement {
    if from.becomes(circle, next) { favors_one_side(puzzle.cupboard, from, next, circle) }
  } by {
    one_side_gains(puzzle.cupboard, from, next, circle)
  }

  // The circle stays on the way to the goal, so it moves no taped lid that the goal keeps.
  shared_pairs_stay(puzzle.cupboard, from, from.imagined_after(circle), goal)
  prove every next: Arrangement {
    if from.becomes(circle, next) { keeps_good_tape(puzzle, tape, next) }
  } by {
    prove every held in tape.pairs { next.pairs.has(held) or not goal.pairs.has(held) }
  }
}

// A lid that has the same container in two peaces has it in any peace between them.
proof fn shared_pairs_stay(
  cupboard: Cupboard,
  from: Arrangement,
  middle: Arrangement,
  to: Arrangement,
) {
  require cupboard.is_stable(from), cupboard.is_stable(middle)
  require lies_between(cupboard, from, middle, to)

  claim every held in from.pairs { middle.pairs.has(held) or not to.pairs.has(held) }

  same_things_are_single(cupboard, from, middle)
  prove every held in from.pairs {
    every new in middle.pairs {
      if to.pairs.has(held) and held.lid == new.lid { held == new }
    }
  } by {
    has_no_ties(cupboard, held, new)
  }
}

// If a lid gains, its new container loses, or they would have eloped before. Then that container's
// old lid gains too, or they would elope now. And so on, all the way round.
proof fn one_side_gains(cupboard: Cupboard, from: Arrangement, to: Arrangement, circle: [Pair]) {
  require cupboard.is_stable(from),
    cupboard.is_stable(to),
    is_circle(from, circle),
    from.becomes(circle, to)

  claim favors_one_side(cupboard, from, to, circle)

  only_the_circle_moves(from, circle)
  lids = circle.map(pair => cupboard.lid_gain(pair.lid, from, to))
  containers = circle.map(pair => cupboard.container_gain(pair.container, from, to))
  prove every at in 0..circle.size {
    lids[at] != 0
      and containers[at] != 0
      and (lids[at] < 0 or containers[at] < 0)
      and (containers[at] > 0 or lids[following(at, circle.size)] > 0)
  } by {
    elopes_by_gain(cupboard, from, to, circle[at])
    elopes_by_gain(cupboard, to, from, Pair {
      lid: circle[following(at, circle.size)].lid,
      container: circle[at].container,
    })
  }

  if lids.find_where(gain => gain > 0) is some(start) {
    spreads(lids, start, lids.size - 1)
    spreads(lids, 0, lids.size - 1)  // From the last lid, the gain comes round to the first.
  }
}

proof fn spreads(gains: [Int], start: Int, end: Int) {
  require 0 <= start <= end < gains.size, gains[start] > 0
  require every at in 0..gains.size { gains[at] <= 0 or gains[following(at, gains.size)] > 0 }

  claim every at in start..=end { gains[at] > 0 }
  claim gains[following(end, gains.size)] > 0

  if start < end { spreads(gains, start, end - 1) }
}

spec fn reaches_each_nearer_neighbor(
  puzzle: Puzzle,
  from: Arrangement,
  helpful: [List<Pair>],
  goal: Arrangement,
) -> Bool {
  every peace in puzzle.peaces {
    not is_nearer_neighbor(puzzle.cupboard, from, peace, goal)
      or any circle in helpful { from.becomes(circle, peace) }
  }
}

// Some neighbor is on the way both to the circle's peace and to the goal. Its circle would be
// gentler, unless it's the same one.
proof fn gentlest_circle_is_open(
  puzzle: Puzzle,
  from: Arrangement,
  helpful: [List<Pair>],
  gentlest: [Pair],
  goal: Arrangement,
) {
  require puzzle.cupboard.is_stable(from), puzzle.cupboard.is_stable(goal)
  require is_circle(from, gentlest), begins_with_first_lid(gentlest)
  require is_toward(puzzle.cupboard, from, gentlest, goal)
  require reaches_each_nearer_neighbor(puzzle, from, helpful, goal)
  require every circle in helpful {
    puzzle.cupboard.gap(from, from.imagined_after(gentlest))
      <= puzzle.cupboard.gap(from, from.imagined_after(circle))
  }

  claim is_open(puzzle.cupboard, from, gentlest)
  claim lies_between(puzzle.cupboard, from, from.imagined_after(gentlest), goal)

  cupboard = puzzle.cupboard
  next = from.imagined_after(gentlest)
  some_neighbor_is_on_both_ways(puzzle, from, next, goal)
  if puzzle.peaces.first_where(
    peace => is_nearer_neighbor(cupboard, from, peace, goal)
      and lies_between(cupboard, from, peace, next)
      and lies_between(cupboard, from, peace, goal)
  ) is some(neighbor) {
    if helpful.first_where(circle => from.becomes(circle, neighbor)) is some(circle) {
      equals_stand_alike(cupboard, neighbor, from.imagined_after(circle), from)
    }

    prove cupboard.gap(from, next) <= cupboard.gap(from, neighbor)
    between_is_nearer(cupboard, from, neighbor, next)
    circle_to_a_neighbor_is_open(cupboard, from, gentlest, neighbor)
    equals_stand_alike(cupboard, neighbor, next, from)
  }
}

proof fn some_neighbor_is_on_both_ways(
  puzzle: Puzzle,
  from: Arrangement,
  next: Arrangement,
  goal: Arrangement,
) {
  require puzzle.cupboard.is_stable(from),
    puzzle.cupboard.is_stable(next),
    puzzle.cupboard.is_stable(goal)
  require puzzle.cupboard.gap(next, goal) < puzzle.cupboard.gap(from, goal)

  claim any peace in puzzle.peaces {
    is_nearer_neighbor(puzzle.cupboard, from, peace, goal)
      and lies_between(puzzle.cupboard, from, peace, next)
      and lies_between(puzzle.cupboard, from, peace, goal)
  }

  cupboard = puzzle.cupboard
  nearer = cupboard.lids.entry_list().first_where(
    entry => cupboard.lid_gain(entry.key, next, goal).abs()
      < cupboard.lid_gain(entry.key, from, goal).abs()
  )
  prove nearer is not none
  if nearer is some(entry) {
    side = if cupboard.lid_gain(entry.key, from, goal) > 0 { Side.lids } else { Side.containers }
    parting = fork(side, cupboard, from, next, goal)
    prove cupboard.is_stable(parting)
        and cupboard.lid_gain(entry.key, from, parting) != 0
        and lies_between(cupboard, from, parting, next)
        and lies_between(cupboard, from, parting, goal) by {
      fork_is_on_both_ways(side, cupboard, from, next, goal)
    }

    if from == parting { equals_stand_alike(cupboard, from, parting, from) }
    some_neighbor_is_on_the_way(cupboard, puzzle.peaces, from, parting)
    if puzzle.peaces.first_where(
      peace => is_neighbor(cupboard, from, peace) and lies_between(cupboard, from, peace, parting)
    ) is some(neighbor) {
      prove lies_between(cupboard, from, neighbor, next)
      between_is_nearer(cupboard, from, neighbor, goal)
    }
  }
}

// The peace in which this side has gained just what it gains on both ways.
spec fn fork(
  side: Side,
  cupboard: Cupboard,
  from: Arrangement,
  a: Arrangement,
  b: Arrangement,
) -> Arrangement {
  side.pick(cupboard, from, side.other().pick(cupboard, a, b))
}

proof fn fork_is_on_both_ways(
  side: Side,
  cupboard: Cupboard,
  from: Arrangement,
  a: Arrangement,
  b: Arrangement,
) {
  require cupboard.is_stable(from), cupboard.is_stable(a), cupboard.is_stable(b)

  claim cupboard.is_stable(fork(side, cupboard, from, a, b))
  claim every lid: Lid {
    cupboard.lid_gain(lid, from, fork(side, cupboard, from, a, b)) == match side {
      :lids => max(0, min(cupboard.lid_gain(lid, from, a), cupboard.lid_gain(lid, from, b)))
      :containers => min(0, max(cupboard.lid_gain(lid, from, a), cupboard.lid_gain(lid, from, b)))
    }
  }

  worse = side.other().pick(cupboard, a, b)
  pick_is_peaceful(side.other(), cupboard, a, b)
  pick_is_peaceful(side, cupboard, from, worse)  // The fork is a pick from two peaces too.
  pick_moves_the_lids(side.other(), cupboard, a, b)
  pick_moves_the_lids(side, cupboard, from, worse)
}
