import random { Rng }
import ./fixtures {
  Pick, arranged, compromise, fitting_pairs, lid_place, pairs, random_cupboard, soup_puzzle,
}
import ./game { Game, follow_hints_to_the_end }
import ./levels { Level }
import ./search { peaceful_arrangements }

fn untaped_step(puzzle: Puzzle, present: Arrangement) -> Step? {
  next_step(puzzle, present, Arrangement())
}

test "a circle can go down the lids' rankings, or up them" {
  expect untaped_step(soup_puzzle(), fixtures.best_for_lids())
    == :circle(pairs([(:amber, :soup), (:bamboo, :pie), (:foil, :jam)]), number: 1)
  expect untaped_step(soup_puzzle(), fixtures.best_for_containers())
    == :circle(pairs([(:amber, :soup), (:foil, :jam), (:bamboo, :pie)]), number: 1)
}

test "without peace, a hint builds on what the player has" {
  expect untaped_step(soup_puzzle(), arranged([(:amber, :pie), (:foil, :soup)]))
    == :nudge(Pair { lid: :bamboo, container: :jam })
}

test "from an empty cupboard, nudges make peace and leave the puzzle to solve" {
  puzzle = Puzzle.deal(:student, each(0..20))
  var present = Arrangement()
  while untaped_step(puzzle, present) is some(:nudge(pair)) { present.put(pair) }
  expect puzzle.cupboard.is_peaceful(present) and not puzzle.is_won_by(present)
}

test "a winner gets no hint" { expect untaped_step(soup_puzzle(), compromise()) is none }

// Each lid takes the next one's container, peace holds, and the lids all gain or all lose.
fn expect_is_circle(cupboard: Cupboard, present: Arrangement, circle: [Pair]) {
  next = present.after(circle)
  expect circle.size >= 2 and cupboard.is_peaceful(next)
  var gains = Set<Bool>()
  for at, pair in circle {
    expect present.lid_of(pair.container) == circle[(at + 1) % circle.size].lid
    gains.add(lid_place(cupboard, pair.lid, next) < lid_place(cupboard, pair.lid, present))
  }

  expect gains.size == 1
}

fn expect_hints_win(puzzle: Puzzle, start: Arrangement) {
  var present = copy start, visited = List<Arrangement>()
  while untaped_step(puzzle, present) is some(step) {
    expect not visited.has(present)
    visited.push(copy present)
    expect step.pairs().all(pair => puzzle.cupboard.fits(pair))
    expect (step is :circle(_, _)) == puzzle.cupboard.is_peaceful(present)
    if step is :circle(circle, number) {
      expect_is_circle(puzzle.cupboard, present, circle)
      expect circles.open_circles(puzzle.cupboard, puzzle.peaces, present)[number - 1] == circle
    }

    present = present.after(step.pairs())
  }

  expect puzzle.is_won_by(present)
}

test "hints win from every peaceful arrangement of a deal" {
  puzzle = Puzzle.deal(each(Level.all), each(0..4))
  for peace in puzzle.peaces { expect_hints_win(puzzle, peace) }
}

test "hints win from a muddle" {
  puzzle = Puzzle.deal(each(Level.all), each(4..8))
  fitting = fitting_pairs(puzzle.cupboard)
  var rng = random.new(1)
  for count in 0..=fitting.size {
    expect_hints_win(puzzle, Arrangement.of(rng.sample(fitting, count)))
  }
}

test "hints win in cupboards that weren't made for them" (seed: Int, misfits: List<(Pick, Pick)>) {
  cupboard = random_cupboard(seed, misfits)
  for peace in peaceful_arrangements(cupboard) {
    for pair in peace.pairs {
      if Puzzle.of(cupboard, [:apart(pair)]) is some(puzzle) { expect_hints_win(puzzle, peace) }
    }
  }
}

test "a nudge names a pair of the nearest peace" (level: Level, seed: Int, tried: List<Pair>) {
  set_time_limit(120s)
  puzzle = Puzzle.deal(level, seed)
  present = Arrangement.of(tried.filter(pair => puzzle.cupboard.fits(pair)))
  expect_hints_win(puzzle, present)
  some(:nudge(pair)) = untaped_step(puzzle, present) else return
  most_shared = puzzle.peaces.map(peace => peace.pairs.intersection(present.pairs).size).max()
  expect puzzle.peaces.any(
    peace => peace.pairs.has(pair) and most_shared == peace.pairs.intersection(present.pairs).size
  )
}

test "hints win from a muddle, whatever is taped" (tried: List<(Pair, Bool)>) {
  var game = Game(Puzzle.deal(:office, 1))
  for (pair, is_taped) in tried {
    game.put([pair]) catch _ { continue }
    if is_taped { game.tape(pair.lid) }
  }

  follow_hints_to_the_end(edit game)
  expect game.is_won()
}

// Puts on some of a peace, and a few other lids, and tapes down some of each.
fn taped_muddle(puzzle: Puzzle, edit rng: Rng) -> Game {
  var game = Game(puzzle)
  share = rng.float() * 2.0
  peace = puzzle.peaces[rng.below(puzzle.peaces.size)]
  game.put(peace.pairs.keys().filter(_ => share >= 1.0 or rng.chance(share)))
  if rng.chance(0.5) {
    game.put(rng.sample(fitting_pairs(puzzle.cupboard), rng.between(1, 3)))
  }

  for pair in rng.sample(game.present.pairs.keys(), rng.between(0, 9)) { game.tape(pair.lid) }
  game
}

fn tape_kept(game: Game, other: Arrangement) -> Set<Pair> {
  game.taped.pairs.intersection(other.pairs)
}

fn slow_best_wins(game: Game) -> List<Arrangement> {
  wins = game.puzzle.peaces.filter(peace => game.puzzle.is_won_by(peace))
  wins.filter(win => wins.all(other => tape_kept(game, other).size <= tape_kept(game, win).size))
}

test "following the hints leaves as much tape on as a best win keeps" {
  set_time_limit(120s)
  seed = each(0..10)
  puzzle = Puzzle.deal(each(Level.all), seed)
  var rng = random.new(seed)
  for _ in 0..20 {
    var game = taped_muddle(puzzle, edit rng)
    most_kept = tape_kept(game, slow_best_wins(game)[0]).size
    follow_hints_to_the_end(edit game)
    expect game.is_won() and game.taped.pairs.size == most_kept
  }
}

fn places_apart(cupboard: Cupboard, a: Arrangement, b: Arrangement) -> Int {
  cupboard.lids.keys().sum(lid => (lid_place(cupboard, lid, a) - lid_place(cupboard, lid, b)).abs())
}

// The step that a hint gives, by the words of NOTES.md. Each tie goes to the first peace.
fn slow_step(game: Game) -> Step {
  Game { puzzle, present, .. } = game
  wins = slow_best_wins(game)
  if not puzzle.cupboard.is_peaceful(present) {
    nearest = puzzle.peaces
        .filter(peace => wins.any(win => tape_kept(game, peace).has_all(tape_kept(game, win))))
        .min_by(peace => (peace.pairs.difference(present.pairs).size, puzzle.is_won_by(peace)))
      else panic("a best win is such a peace")
    return :nudge(nearest.pairs.difference(present.pairs).keys()[0])
  }

  cupboard = puzzle.cupboard
  goal = wins.min_by(win => places_apart(cupboard, present, win)) else panic("there's a win")
  neighbors = game.circles().map(circle => present.after(circle))
  next = puzzle.peaces
      .filter(peace => neighbors.has(peace))
      .filter(peace => places_apart(cupboard, peace, goal) < places_apart(cupboard, present, goal))
      .min_by(peace => places_apart(cupboard, present, peace))
    else panic("some circle gets nearer")
  at = neighbors.find(next) else panic("it's a neighbor")
  :circle(game.circles()[at], number: at + 1)
}

fn slow_hint(game: Game) -> Hint {
  step = slow_step(game)
  torn = game.taped.pairs.difference(game.present.after(step.pairs()).pairs)
  Hint { step, tape: game.taped, lid_to_peel: torn.keys().min_by(pair => pair.lid.name)?.lid }
}

test "from any peace, a hint is the gentlest circle, and a tie goes by the order of the peaces" {
  set_time_limit(120s)
  puzzle = Puzzle.deal(each(Level.all), each(10..15))
  for peace in puzzle.peaces.filter(peace => not puzzle.is_won_by(peace)) {
    var game = Game(puzzle)
    game.put(peace.pairs.keys())
    game.ask_for_hint()
    expect game.hint == slow_hint(game)
  }
}

test "each hint heads for the nearest target that the tape allows, as the tape is then" {
  set_time_limit(120s)
  seed = each(0..10)
  puzzle = Puzzle.deal(each(Level.all), seed)
  var rng = random.new(seed)
  for _ in 0..10 {
    var game = taped_muddle(puzzle, edit rng)
    while not game.is_won() {
      game.ask_for_hint()
      expect game.hint == slow_hint(game)
      if rng.chance(0.3) and rng.choice(game.present.pairs.keys()) is some(pair) {
        if rng.chance(0.5) { game.tape(pair.lid) } else { game.peel(pair.lid) }
      } else {
        game.follow_hint()
      }
    }
  }
}
