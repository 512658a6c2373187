// Why hints peel no more than a best win needs.
part of hints

proof fn some_peace_can_be_aimed_for(puzzle: Puzzle, tape: Arrangement) {
  claim any peace in puzzle.peaces { keeps_tape_of_a_best_win(puzzle, tape, peace) }

  prove any win in puzzle.peaces { is_best_win(puzzle, tape, win) }
}

// The order in which the taped lids were put on makes no difference.
pub proof fn same_tape_same_aims(
  puzzle: Puzzle,
  a: Arrangement,
  b: Arrangement,
  from: Arrangement,
) {
  require every pair: Pair { a.pairs.has(pair) == b.pairs.has(pair) }

  claim fewest_peels(puzzle, a) == fewest_peels(puzzle, b)
  claim pairs_to_peace(puzzle, from, a) == pairs_to_peace(puzzle, from, b)
  claim places_to_win(puzzle, from, a) == places_to_win(puzzle, from, b)

  prove every peace in puzzle.peaces { peels_to_reach(a, peace) == peels_to_reach(b, peace) } by {
    no_more_to_peel(a, peace, b, peace)
    no_more_to_peel(b, peace, a, peace)
  }

  prove every peace in puzzle.peaces {
    keeps_tape_of_a_best_win(puzzle, a, peace) == keeps_tape_of_a_best_win(puzzle, b, peace)
  } by {
    aim_carries_over(puzzle, a, b, peace)
    aim_carries_over(puzzle, b, a, peace)
  }
}

proof fn aim_carries_over(puzzle: Puzzle, a: Arrangement, b: Arrangement, peace: Arrangement) {
  require every pair in b.pairs { a.pairs.has(pair) }
  require every win in puzzle.peaces { is_best_win(puzzle, a, win) == is_best_win(puzzle, b, win) }

  claim if keeps_tape_of_a_best_win(puzzle, a, peace) { keeps_tape_of_a_best_win(puzzle, b, peace) }
}

// If each lid that has to be peeled in one case has to be in the other, then no more do.
proof fn no_more_to_peel(
  tape: Arrangement,
  win: Arrangement,
  other_tape: Arrangement,
  other_win: Arrangement,
) {
  require every pair in tape.pairs {
    win.pairs.has(pair) or (other_tape.pairs.has(pair) and not other_win.pairs.has(pair))
  }

  claim peels_to_reach(tape, win) <= peels_to_reach(other_tape, other_win)
  claim if any pair in other_tape.pairs {
    not other_win.pairs.has(pair) and not tape.pairs.has(pair)
  } {
    peels_to_reach(tape, win) < peels_to_reach(other_tape, other_win)
  }

  fewer = tape.pairs.keys().filter(pair => not win.pairs.has(pair))
  more = other_tape.pairs.keys().filter(pair => not other_win.pairs.has(pair))
  prove fewer.size == peels_to_reach(tape, win)
    and more.size == peels_to_reach(other_tape, other_win)
  pigeonhole(fewer, pair => pair, more)
  prove every pair in other_tape.pairs {
    other_win.pairs.has(pair) or tape.pairs.has(pair) or (more.has(pair) and not fewer.has(pair))
  }

  prove if fewer.size == more.size {
    every pair in more { fewer.has(pair) }
  }
}

pub proof fn no_win_needs_fewer_peels(puzzle: Puzzle, tape: Arrangement) {
  claim every win: Arrangement {
    if is_solution(puzzle.cupboard, puzzle.demands, win) {
      fewest_peels(puzzle, tape) <= peels_to_reach(tape, win)
    }
  } by {
    if puzzle.peaces.first_where(peace => peace == win) is some(listed) {
      no_more_to_peel(tape, listed, tape, win)
      prove is_solution(puzzle.cupboard, puzzle.demands, listed)
    }
  }
}

pub proof fn peeling_leaves_fewer_to_peel(
  puzzle: Puzzle,
  tape: Arrangement,
  lid: Lid,
  left: Arrangement,
) {
  require peel_helps(puzzle, tape, lid)
  require every pair: Pair {
    left.pairs.has(pair) == (tape.pairs.has(pair) and pair.lid != lid)
  }

  claim fewest_peels(puzzle, left) < fewest_peels(puzzle, tape)

  prove every win in puzzle.peaces {
    if any pair in tape.pairs { pair.lid == lid and not win.pairs.has(pair) } {
      peels_to_reach(left, win) < peels_to_reach(tape, win)
    }
  } by {
    no_more_to_peel(left, win, tape, win)
  }
}

pub proof fn peeling_is_needed_to_win(puzzle: Puzzle, tape: Arrangement) {
  claim every lid: Lid {
    if peel_helps(puzzle, tape, lid) {
      every win: Arrangement {
        not is_solution(puzzle.cupboard, puzzle.demands, win)
          or any pair in tape.pairs { not win.pairs.has(pair) }
      }
    }
  } by {
    no_win_needs_fewer_peels(puzzle, tape)
  }
}

// A lid that's in the way of a helpful step is one that some best win has elsewhere.
pub proof fn peeling_helps(puzzle: Puzzle, tape: Arrangement, next: Arrangement) {
  require keeps_tape_of_a_best_win(puzzle, tape, next)

  claim every pair in tape.pairs { next.pairs.has(pair) or peel_helps(puzzle, tape, pair.lid) }
}
