// Why the search reaches just what each number of moves can.
part of par

// The list has all that takes just this many moves.
spec fn has_the_farthest(cupboard: Cupboard, moves: Int, newest: [Arrangement]) -> Bool {
  every to: Arrangement {
    not is_within(cupboard, moves, to) or is_within(cupboard, moves - 1, to) or newest.has(to)
  }
}

// The list has every peace that takes more.
spec fn has_all_beyond(cupboard: Cupboard, moves: Int, unreached: [Arrangement]) -> Bool {
  every to: Arrangement {
    not cupboard.is_stable(to) or is_within(cupboard, moves, to) or unreached.has(to)
  }
}

proof fn no_win_yet(cupboard: Cupboard, demands: [Demand], moves: Int, newest: [Arrangement]) {
  require not can_win_within(cupboard, demands, moves - 1),
    has_the_farthest(cupboard, moves, newest)
  require every reached in newest { not is_solution(cupboard, demands, reached) }

  claim not can_win_within(cupboard, demands, moves)

  prove every win: Arrangement {
    if newest.has(win) { not is_solution(cupboard, demands, win) }
  } by {
    if newest.first_where(reached => reached == win) is some(same) {
      equals_stand_alike(cupboard, win, same, win)
      prove every demand in demands {
        if demand.holds(cupboard, win) { demand.holds(cupboard, same) }
      }
    }
  }
}

proof fn one_move_further(
  cupboard: Cupboard,
  moves: Int,
  newest: [Arrangement],
  next: [Arrangement],
) {
  require moves >= 0, has_the_farthest(cupboard, moves, newest)
  require every reached in newest { is_within(cupboard, moves, reached) }
  require every to: Arrangement {
    next.has(to) == any from in newest { can_steer(cupboard, from, to) }
  }

  claim every to: Arrangement {
    is_within(cupboard, moves + 1, to) == (is_within(cupboard, moves, to) or next.has(to))
  }

  claim every to: Arrangement {
    if next.has(to) { cupboard.is_stable(to) }
  }

  prove every from: Arrangement {
    every to: Arrangement {
      if can_steer(cupboard, from, to) {
        cupboard.is_stable(to) and (next.has(to) or not newest.has(from))
      }
    }
  } by {
    if newest.first_where(reached => reached == from) is some(same) {
      equals_steer_alike(cupboard, from, same, to)
    }
  }
}

proof fn equals_steer_alike(
  cupboard: Cupboard,
  from: Arrangement,
  same: Arrangement,
  to: Arrangement,
) {
  require can_steer(cupboard, from, to), from == same

  claim can_steer(cupboard, same, to)

  equals_stand_alike(cupboard, from, same, to)
  prove every circle: List<Pair> {
    if is_open(cupboard, from, circle) and from.becomes(circle, to) {
      is_open(cupboard, same, circle) and same.becomes(circle, to)
    }
  } by {
    equals_move_alike(from, same, circle)
    equal_neighbors(cupboard, from, to, same, to)
  }
}

proof fn equals_move_alike(a: Arrangement, b: Arrangement, joined: [Pair]) {
  require a == b

  claim every pair: Pair { a.has_after(joined, pair) == b.has_after(joined, pair) }
}

proof fn has_one_outcome(from: Arrangement, joined: [Pair], next: Arrangement) {
  require from.becomes(joined, next)

  claim every to: Arrangement { (next == to) == from.becomes(joined, to) }
}

proof fn each_has_one_outcome(from: Arrangement, listed: [List<Pair>], outcomes: [Arrangement]) {
  require listed.size == outcomes.size,
    every at, circle in listed { from.becomes(circle, outcomes[at]) }

  claim every to: Arrangement {
    outcomes.has(to) == any circle in listed { from.becomes(circle, to) }
  }

  prove every at, circle in listed {
    every to: Arrangement { (outcomes[at] == to) == from.becomes(circle, to) }
  } by {
    has_one_outcome(from, circle, outcomes[at])
  }
}

proof fn equals_are_listed_alike(listed: [Arrangement]) {
  claim every a: Arrangement {
    every b: Arrangement {
      if a == b { listed.has(a) == listed.has(b) }
    }
  }
}

spec fn has_all_from(cupboard: Cupboard, from: Arrangement, listed: [Arrangement]) -> Bool {
  every to: Arrangement { not can_steer(cupboard, from, to) or listed.has(to) }
}

proof fn holds_the_same_ones(
  cupboard: Cupboard,
  from: Arrangement,
  few: [Arrangement],
  more: [Arrangement],
) {
  require has_all_from(cupboard, from, few), every found in few { more.has(found) }

  claim has_all_from(cupboard, from, more)

  equals_are_listed_alike(more)
}

proof fn splits_in_two(unreached: [Arrangement], next: [Arrangement]) {
  claim every to: Arrangement {
    if unreached.has(to) and next.has(to) { unreached.filter(peace => next.has(peace)).has(to) }
  }

  claim every to: Arrangement {
    if unreached.has(to) and not next.has(to) {
      unreached.filter(peace => not next.has(peace)).has(to)
    }
  }

  equals_are_listed_alike(next)
}
