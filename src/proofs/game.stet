// Why following the hints wins, with no more peeling than it has to.
part of game

spec fn Game.steps_to_peace(self, tape: Arrangement) -> Int {
  if @puzzle.cupboard.is_stable(@present) {
    0
  } else {
    1 + hints.pairs_to_peace(@puzzle, @present, tape)
  }
}

proof fn fewest_peels_are_needed(game: Game, tape: Arrangement) {
  require game.has_tape(tape)

  claim every win: Arrangement {
    if is_solution(game.puzzle.cupboard, game.puzzle.demands, win) {
      fewest_peels(game.puzzle, tape) <= game.peels_to_reach(win)
    }
  } by {
    hints.no_win_needs_fewer_peels(game.puzzle, tape)
    peels_are_missing_pairs(game, tape, win)
  }
}

proof fn peels_are_missing_pairs(game: Game, tape: Arrangement, win: Arrangement) {
  require game.has_tape(tape)

  claim hints.missing_pairs(win, tape) <= game.peels_to_reach(win)

  missing = tape.pairs.keys().filter(pair => not win.pairs.has(pair))
  peeled =
    game.present.pairs.keys().filter(pair => game.taped.has(pair.lid) and not win.pairs.has(pair))
  prove every pair in missing {
    game.present.pairs.has(pair) and game.taped.has(pair.lid) and not win.pairs.has(pair)
  }

  prove every pair in missing { peeled.has(pair) }
  pigeonhole(missing, pair => pair, peeled)
}

proof fn moves_leave_the_tape(before: Game, after: Game, joined: [Pair], tape: Arrangement) {
  require before.has_tape(tape), before.tape_allows_joining(joined), after.has_put(before, joined)

  claim after.has_tape(tape)

  prove every pair in after.present.pairs {
    if before.taped.has(pair.lid) { before.present.pairs.has(pair) }
  } by {
    prove before.present.container_of(pair.lid) is some(container)
      and after.present.pairs.has(Pair { lid: pair.lid, container })
  }
}

proof fn good_tape_is_never_peeled(game: Game, tape: Arrangement, hint: Hint) {
  require game.has_tape(tape), hint.helps(game.puzzle, game.present, tape)

  claim every win: Arrangement {
    if is_solution(game.puzzle.cupboard, game.puzzle.demands, win) and game.tape_allows(win) {
      hint is not :peel(_)
    }
  } by {
    hints.peeling_is_needed_to_win(game.puzzle, tape)
  }
}

// A peel leaves one fewer that's needed. A nudge gets nearer to peace. A circle keeps it, and gets
// nearer to a best win.
proof fn following_makes_progress(before: Game, tape: Arrangement, after: Game, left: Arrangement) {
  require before.has_tape(tape), before.has_tape(before.hinted_tape), after.has_tape(left)
  require before.can_follow(), after.has_followed(before)

  claim identical(after.puzzle, before.puzzle)
  claim if before.hint is some(:peel(_)) {
    after.taped.size == before.taped.size - 1
      and fewest_peels(before.puzzle, left) < fewest_peels(before.puzzle, tape)
  } else {
    after.taped.size == before.taped.size
      and fewest_peels(before.puzzle, left) == fewest_peels(before.puzzle, tape)
  }

  claim if before.hint is some(:nudge(_)) {
    after.steps_to_peace(left) < before.steps_to_peace(tape)
  }

  claim if before.hint is some(:circle(_)) {
    after.steps_to_peace(left) == 0
      and places_to_win(before.puzzle, after.present, left)
        < places_to_win(before.puzzle, before.present, tape)
  }

  hints.same_tape_same_aims(before.puzzle, before.hinted_tape, tape, before.present)
  if before.hint is some(:peel(lid)) {
    hints.peeling_leaves_fewer_to_peel(before.puzzle, before.hinted_tape, lid, left)
  } else if before.hint is some(step) {
    moves_leave_the_tape(before, after, step.pairs(), tape)
    hints.same_tape_same_aims(before.puzzle, before.hinted_tape, left, after.present)
  }
}
