// Why following the hints wins, with no more peeling than it has to.
part of game

spec fn Game.steps_to_peace(self) -> Int {
  if @puzzle.cupboard.is_stable(@present) {
    0
  } else {
    1 + hints.pairs_to_peace(@puzzle, @present, @taped)
  }
}

// A peel leaves one fewer that's needed. A nudge gets nearer to peace. A circle keeps it, and gets
// nearer to a best win.
proof fn following_makes_progress(before: Game, after: Game) {
  require before.hint?.tape == before.taped, before.can_follow(), after.has_followed(before)

  claim identical(after.puzzle, before.puzzle)
  claim if before.hint?.lid_to_peel is not none {
    after.taped.pairs.size == before.taped.pairs.size - 1
      and fewest_peels(before.puzzle, after.taped) < fewest_peels(before.puzzle, before.taped)
  } else if before.hint?.step is some(:nudge(_)) {
    identical(after.taped, before.taped) and after.steps_to_peace() < before.steps_to_peace()
  } else {
    identical(after.taped, before.taped)
      and after.steps_to_peace() == 0
      and places_to_win(before.puzzle, after.present, before.taped)
        < places_to_win(before.puzzle, before.present, before.taped)
  }

  if before.hint is some(Hint { tape, lid_to_peel, .. }) {
    hints.same_tape_same_aims(before.puzzle, tape, before.taped, before.present)
    hints.same_tape_same_aims(before.puzzle, tape, before.taped, after.present)
    if lid_to_peel is some(lid) {
      hints.peeling_leaves_fewer_to_peel(before.puzzle, tape, lid, after.taped)
    }
  }
}
