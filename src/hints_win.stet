// A player who keeps following the hints wins, from any point in any game, whatever is taped. The
// program never calls this: its claims state rule 7 of NOTES.md, so they have to stay.
part of game

pub fn follow_hints_to_the_end(edit game: Game) {
  claim terminates
  claim never panics except [too_many_hints, too_many_moves]
  claim succeeds and is_solution(game.puzzle.cupboard, game.puzzle.demands, game.present)

  // No win could have been reached with fewer lids peeled.
  claim every win: Arrangement {
    if is_solution(game.puzzle.cupboard, game.puzzle.demands, win) {
      (old game).taped.pairs.size - game.taped.pairs.size <= peels_to_reach((old game).taped, win)
    }
  }

  spec start = game
  proof hints.no_win_needs_fewer_peels(start.puzzle, start.taped)
  while not game.is_won() {
    // Each lid that's been peeled was one that had to be.
    invariant identical(game.puzzle, start.puzzle)
    invariant start.taped.pairs.size - game.taped.pairs.size
      <= fewest_peels(start.puzzle, start.taped) - fewest_peels(start.puzzle, game.taped)

    decreases (
      game.taped.pairs.size,
      game.steps_to_peace(),
      places_to_win(game.puzzle, game.present, game.taped),
    )

    game.ask_for_hint()
    spec hinted = game
    game.follow_hint()
    proof following_makes_progress(hinted, game)
  }
}
