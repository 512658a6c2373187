import ./fixtures { Pick, love_triangle, random_cupboard }
import ./game { Game }
import ./levels { Level }
import ./puzzle { Puzzle }
import ./kitchenware

fn triangle_par(demand: Demand) -> Int? { Puzzle.of(love_triangle(), [demand])?.par }

test "par starts from whichever side is better" {
  expect triangle_par(:pampered_lid(:amber, 1)) == 1
  expect triangle_par(:pampered_container(:soup, 1)) == 1
  expect triangle_par(:covered(:soup, :leakproof)) == 2
}

// Plays each `propose` and `circle` that the game allows.
fn games_after(game: Game) -> List<Game> {
  var games = List<Game>()
  for side in Side.all {
    var next = copy game
    next.propose(side)
    games.push(next)
  }

  for number in 0..=game.present.pairs.size {
    var next = copy game
    next.take_circle(number) catch _ { continue }
    games.push(next)
  }

  games
}

fn expect_first_win_at_par(puzzle: Puzzle) {
  var games: List<Game> = [Game(puzzle)]
  for _ in 0..puzzle.par {
    expect not games.any(game => game.is_won())
    for next in games.flat_map(games_after) {
      expect puzzle.cupboard.elopements(next.present).is_empty()
      if not games.any(game => game.present == next.present) { games.push(next) }
    }
  }

  expect games.any(game => game.is_won())
}

test "playing every way makes par, and never beats it" (level: Level, seed: Int) {
  set_time_limit(120s)
  expect_first_win_at_par(Puzzle.deal(level, seed))
}

test "par is right in cupboards that weren't dealt" (seed: Int, misfits: List<(Pick, Pick)>) {
  cupboard = random_cupboard(seed, misfits)
  for pair in kitchenware.all_pairs() {
    if Puzzle.of(cupboard, [:apart(pair)]) is some(puzzle) { expect_first_win_at_par(puzzle) }
  }
}
