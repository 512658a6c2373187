// What a hint has to be, and how progress toward a win is measured. Only claims use these.
part of hints

pub spec fn Hint.suits(self, puzzle: Puzzle, present: Arrangement) -> Bool {
  cupboard = puzzle.cupboard
  if is_solution(cupboard, puzzle.demands, present) { return false }
  match self {
    :nudge(pair) =>
      not cupboard.is_stable(present) and cupboard.fits(pair) and not present.pairs.has(pair)
    :circle(pairs) => is_open(cupboard, present, pairs)
      and every pair in pairs { cupboard.fits(pair) }
    :peel(lid) => present.container_of(lid) is not none
  }
}

spec fn least(numbers: [Int]) -> Int {
  claim every number in numbers { result <= number }
  claim numbers.size == 0 or numbers.has(result)

  last = numbers.last() else return 0
  if numbers.size == 1 { last } else { min(least(numbers[..numbers.size - 1]), last) }
}

spec fn missing_pairs(from: Arrangement, to: Arrangement) -> Int {
  to.pairs.count(pair => not from.pairs.has(pair))
}

// How many pairs of the nearest peace are missing.
pub spec fn pairs_to_peace(puzzle: Puzzle, from: Arrangement) -> Int {
  opaque

  claim result >= 0
  claim every peace in puzzle.peaces { result <= missing_pairs(from, peace) }
  claim any peace in puzzle.peaces { result == missing_pairs(from, peace) }

  least(puzzle.peaces.map(peace => missing_pairs(from, peace)))
}

// How many places the lids have to move, to reach the nearest win.
pub spec fn places_to_win(puzzle: Puzzle, from: Arrangement) -> Int {
  opaque

  claim result >= 0
  claim every peace in puzzle.peaces {
    not is_solution(puzzle.cupboard, puzzle.demands, peace)
      or result <= puzzle.cupboard.gap(from, peace)
  }

  claim any peace in puzzle.peaces {
    is_solution(puzzle.cupboard, puzzle.demands, peace)
      and result == puzzle.cupboard.gap(from, peace)
  }

  solutions = puzzle.peaces.filter(peace => is_solution(puzzle.cupboard, puzzle.demands, peace))
  least(solutions.map(solution => puzzle.cupboard.gap(from, solution)))
}

// In the circle, all of one side move up their rankings, and all of the other side move down.
spec fn favors_one_side(
  cupboard: Cupboard,
  from: Arrangement,
  to: Arrangement,
  circle: [Pair],
) -> Bool {
  (every pair in circle {
    cupboard.lid_gain(pair.lid, from, to) > 0 > cupboard.container_gain(pair.container, from, to)
  })
    or every pair in circle {
      cupboard.lid_gain(pair.lid, from, to) < 0 < cupboard.container_gain(pair.container, from, to)
    }
}

spec fn nudge_helps(puzzle: Puzzle, present: Arrangement, pair: Pair) -> Bool {
  every next: Arrangement {
    not present.becomes([pair], next)
      or pairs_to_peace(puzzle, next) < pairs_to_peace(puzzle, present)
  }
}

spec fn circle_helps(puzzle: Puzzle, present: Arrangement, circle: [Pair]) -> Bool {
  puzzle.cupboard.is_stable(present) and every next: Arrangement {
    not present.becomes(circle, next)
      or (puzzle.cupboard.is_stable(next)
        and favors_one_side(puzzle.cupboard, present, next, circle)
        and places_to_win(puzzle, next) < places_to_win(puzzle, present))
  }
}

// Following a nudge gets nearer to peace. Following a circle keeps it, and gets nearer to a win.
// Peeling moves nothing, and leaves less tape.
pub spec fn Hint.helps(self, puzzle: Puzzle, present: Arrangement) -> Bool {
  match self {
    :nudge(pair) => nudge_helps(puzzle, present, pair)
    :circle(pairs) => circle_helps(puzzle, present, pairs)
    :peel(_) => true
  }
}
