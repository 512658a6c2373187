// What a hint has to be, and how progress toward a win is measured. Only claims use these.
part of hints

pub spec fn Step.suits(self, puzzle: Puzzle, present: Arrangement) -> Bool {
  cupboard = puzzle.cupboard
  if is_solution(cupboard, puzzle.demands, present) { return false }
  match self {
    :nudge(pair) =>
      not cupboard.is_stable(present) and cupboard.fits(pair) and not present.pairs.has(pair)
    :circle(pairs, _) => is_open(cupboard, present, pairs)
      and every pair in pairs { cupboard.fits(pair) }
  }
}

spec fn least(numbers: [Int]) -> Int {
  claim every number in numbers { result <= number }
  claim numbers.size == 0 or numbers.has(result)

  last = numbers.last() else return 0
  if numbers.size == 1 { last } else { min(least(numbers[..numbers.size - 1]), last) }
}

// Those chosen are just the peaces that pass the test.
spec fn lists_just(
  chosen: [Arrangement],
  peaces: [Arrangement],
  test: fn(Arrangement) -> Bool,
) -> Bool {
  (every one in chosen {
    test(one) and any peace in peaces { identical(peace, one) }
  })
    and every peace in peaces {
      not test(peace) or any one in chosen { identical(peace, one) }
    }
}

// How many of the pairs in `to` are still to be made.
spec fn missing_pairs(from: Arrangement, to: Arrangement) -> Int {
  to.pairs.count(pair => not from.pairs.has(pair))
}

// How many taped lids the win doesn't keep on the containers that they're taped to.
pub spec fn peels_to_reach(tape: Arrangement, win: Arrangement) -> Int {
  tape.pairs.count(pair => not win.pairs.has(pair))
}

// How many taped lids a best win doesn't keep.
pub spec fn fewest_peels(puzzle: Puzzle, tape: Arrangement) -> Int {
  opaque

  claim result >= 0
  claim every peace in puzzle.peaces {
    not is_solution(puzzle.cupboard, puzzle.demands, peace) or result <= peels_to_reach(tape, peace)
  }

  claim any peace in puzzle.peaces {
    is_solution(puzzle.cupboard, puzzle.demands, peace) and result == peels_to_reach(tape, peace)
  }

  solutions = puzzle.peaces.filter(peace => is_solution(puzzle.cupboard, puzzle.demands, peace))
  least(solutions.map(solution => peels_to_reach(tape, solution)))
}

// No other win keeps more taped lids.
spec fn is_best_win(puzzle: Puzzle, tape: Arrangement, win: Arrangement) -> Bool {
  is_solution(puzzle.cupboard, puzzle.demands, win)
    and peels_to_reach(tape, win) == fewest_peels(puzzle, tape)
}

// It keeps every taped lid that some one best win keeps.
pub spec fn keeps_tape_of_a_best_win(
  puzzle: Puzzle,
  tape: Arrangement,
  arrangement: Arrangement,
) -> Bool {
  opaque

  any win in puzzle.peaces {
    is_best_win(puzzle, tape, win)
      and every pair in tape.pairs { arrangement.pairs.has(pair) or not win.pairs.has(pair) }
  }
}

// How many pairs are missing of the nearest peace that keeps the tape of a best win.
pub spec fn pairs_to_peace(puzzle: Puzzle, from: Arrangement, tape: Arrangement) -> Int {
  opaque

  claim result >= 0
  claim every peace in puzzle.peaces {
    not keeps_tape_of_a_best_win(puzzle, tape, peace) or result <= missing_pairs(from, peace)
  }

  claim any peace in puzzle.peaces {
    keeps_tape_of_a_best_win(puzzle, tape, peace) and result == missing_pairs(from, peace)
  }

  aims = puzzle.peaces.filter(peace => keeps_tape_of_a_best_win(puzzle, tape, peace))
  least(aims.map(peace => missing_pairs(from, peace)))
}

// How many places the lids have to move, to reach the nearest best win.
pub spec fn places_to_win(puzzle: Puzzle, from: Arrangement, tape: Arrangement) -> Int {
  opaque

  claim result >= 0
  claim every peace in puzzle.peaces {
    not is_best_win(puzzle, tape, peace) or result <= puzzle.cupboard.gap(from, peace)
  }

  claim any peace in puzzle.peaces {
    is_best_win(puzzle, tape, peace) and result == puzzle.cupboard.gap(from, peace)
  }

  wins = puzzle.peaces.filter(peace => is_best_win(puzzle, tape, peace))
  least(wins.map(win => puzzle.cupboard.gap(from, win)))
}

// In the circle, all of one side move up their rankings, and all of the other side move down.
spec fn favors_one_side(
  cupboard: Cupboard,
  from: Arrangement,
  to: Arrangement,
  circle: [Pair],
) -> Bool {
  (every pair in circle {
    cupboard.lid_gain(pair.lid, from, to) > 0 > cupboard.container_gain(pair.container, from, to)
  })
    or every pair in circle {
      cupboard.lid_gain(pair.lid, from, to) < 0 < cupboard.container_gain(pair.container, from, to)
    }
}

spec fn nudge_helps(puzzle: Puzzle, present: Arrangement, tape: Arrangement, pair: Pair) -> Bool {
  every next: Arrangement {
    not present.becomes([pair], next)
      or (keeps_tape_of_a_best_win(puzzle, tape, next)
        and pairs_to_peace(puzzle, next, tape) < pairs_to_peace(puzzle, present, tape))
  }
}

spec fn circle_helps(
  puzzle: Puzzle,
  present: Arrangement,
  tape: Arrangement,
  circle: [Pair],
) -> Bool {
  puzzle.cupboard.is_stable(present) and every next: Arrangement {
    not present.becomes(circle, next)
      or (puzzle.cupboard.is_stable(next)
        and favors_one_side(puzzle.cupboard, present, next, circle)
        and keeps_tape_of_a_best_win(puzzle, tape, next)
        and places_to_win(puzzle, next, tape) < places_to_win(puzzle, present, tape))
  }
}

// The lid is taped, and some best win doesn't keep it.
pub spec fn peel_helps(puzzle: Puzzle, tape: Arrangement, lid: Lid) -> Bool {
  opaque

  claim if result { tape.container_of(lid) is not none }

  any win in puzzle.peaces {
    is_best_win(puzzle, tape, win)
      and any pair in tape.pairs { pair.lid == lid and not win.pairs.has(pair) }
  }
}

// Following a nudge gets nearer to peace. Following a circle keeps it, and gets nearer to a best
// win. Both keep the tape of a best win.
pub spec fn Step.helps(self, puzzle: Puzzle, present: Arrangement, tape: Arrangement) -> Bool {
  match self {
    :nudge(pair) => nudge_helps(puzzle, present, tape, pair)
    :circle(pairs, _) => circle_helps(puzzle, present, tape, pairs)
  }
}

// A hint is judged by the tape as it was then. The player is told to peel only if tape is in the
// step's way, and then a lid that the step would move, and that some best win has elsewhere.
pub spec fn Hint.helps(self, puzzle: Puzzle, present: Arrangement) -> Bool {
  @step.suits(puzzle, present) and @step.helps(puzzle, present, @tape) and match @lid_to_peel {
    none => every pair in @tape.pairs { present.has_after(@step.pairs(), pair) }
    some(lid) => peel_helps(puzzle, @tape, lid) and any pair in @tape.pairs {
      pair.lid == lid and not present.has_after(@step.pairs(), pair)
    }
  }
}
