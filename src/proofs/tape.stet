// Why hints peel no more than a best win needs.
part of hints

proof fn a_best_win_keeps_good_tape(puzzle: Puzzle, tape: Arrangement) {
  claim any peace in puzzle.peaces { keeps_good_tape(puzzle, tape, peace) }

  prove any win in puzzle.peaces { is_best_win(puzzle, tape, win) }
}

// The order in which the taped lids were put on makes no difference.
pub proof fn same_tape_same_aims(
  puzzle: Puzzle,
  a: Arrangement,
  b: Arrangement,
  from: Arrangement,
) {
  require every pair: Pair { a.pairs.has(pair) == b.pairs.has(pair) }

  claim fewest_peels(puzzle, a) == fewest_peels(puzzle, b)
  claim pairs_to_peace(puzzle, from, a) == pairs_to_peace(puzzle, from, b)
  claim places_to_win(puzzle, from, a) == places_to_win(puzzle, from, b)

  prove every peace in puzzle.peaces { missing_pairs(peace, a) == missing_pairs(peace, b) } by {
    no_more_are_missing(peace, a, peace, b)
    no_more_are_missing(peace, b, peace, a)
  }

  prove every peace in puzzle.peaces {
    keeps_good_tape(puzzle, a, peace) == keeps_good_tape(puzzle, b, peace)
  } by {
    good_tape_carries_over(puzzle, a, b, peace)
    good_tape_carries_over(puzzle, b, a, peace)
  }
}

proof fn good_tape_carries_over(
  puzzle: Puzzle,
  a: Arrangement,
  b: Arrangement,
  peace: Arrangement,
) {
  require every pair in b.pairs { a.pairs.has(pair) }
  require every win in puzzle.peaces { is_best_win(puzzle, a, win) == is_best_win(puzzle, b, win) }

  claim if keeps_good_tape(puzzle, a, peace) { keeps_good_tape(puzzle, b, peace) }
}

// If each pair that's missing in one case is missing in the other, then no more are.
proof fn no_more_are_missing(
  from: Arrangement,
  to: Arrangement,
  other_from: Arrangement,
  other_to: Arrangement,
) {
  require every pair in to.pairs {
    from.pairs.has(pair) or (other_to.pairs.has(pair) and not other_from.pairs.has(pair))
  }

  claim missing_pairs(from, to) <= missing_pairs(other_from, other_to)
  claim if any pair in other_to.pairs {
    not other_from.pairs.has(pair) and not to.pairs.has(pair)
  } {
    missing_pairs(from, to) < missing_pairs(other_from, other_to)
  }

  fewer = to.pairs.keys().filter(pair => not from.pairs.has(pair))
  more = other_to.pairs.keys().filter(pair => not other_from.pairs.has(pair))
  prove fewer.size == missing_pairs(from, to) and more.size == missing_pairs(other_from, other_to)
  pigeonhole(fewer, pair => pair, more)
  prove every pair in other_to.pairs {
    other_from.pairs.has(pair) or to.pairs.has(pair) or (more.has(pair) and not fewer.has(pair))
  }

  prove if fewer.size == more.size {
    every pair in more { fewer.has(pair) }
  }
}

pub proof fn no_win_needs_fewer_peels(puzzle: Puzzle, tape: Arrangement) {
  claim every win: Arrangement {
    if is_solution(puzzle.cupboard, puzzle.demands, win) {
      fewest_peels(puzzle, tape) <= missing_pairs(win, tape)
    }
  } by {
    if puzzle.peaces.first_where(peace => peace == win) is some(listed) {
      no_more_are_missing(listed, tape, win, tape)
      prove is_solution(puzzle.cupboard, puzzle.demands, listed)
    }
  }
}

pub proof fn peeling_leaves_fewer_to_peel(
  puzzle: Puzzle,
  tape: Arrangement,
  lid: Lid,
  left: Arrangement,
) {
  require peel_helps(puzzle, tape, lid)
  require every pair: Pair {
    left.pairs.has(pair) == (tape.pairs.has(pair) and pair.lid != lid)
  }

  claim fewest_peels(puzzle, left) < fewest_peels(puzzle, tape)

  prove every win in puzzle.peaces {
    if any pair in tape.pairs { pair.lid == lid and not win.pairs.has(pair) } {
      missing_pairs(win, left) < missing_pairs(win, tape)
    }
  } by {
    no_more_are_missing(win, left, win, tape)
  }
}

pub proof fn peeling_is_needed_to_win(puzzle: Puzzle, tape: Arrangement) {
  claim every lid: Lid {
    if peel_helps(puzzle, tape, lid) {
      every win: Arrangement {
        not is_solution(puzzle.cupboard, puzzle.demands, win)
          or any pair in tape.pairs { not win.pairs.has(pair) }
      }
    }
  } by {
    no_win_needs_fewer_peels(puzzle, tape)
  }
}

// A lid that's in the way of a helpful step is one that some best win has elsewhere.
pub proof fn peeling_helps(puzzle: Puzzle, tape: Arrangement, next: Arrangement) {
  require keeps_good_tape(puzzle, tape, next)

  claim every pair in tape.pairs { next.pairs.has(pair) or peel_helps(puzzle, tape, pair.lid) }
}
