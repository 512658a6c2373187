// A cupboard and demands that can be met together.
import random
import ./arrangement { Arrangement }
import ./cook
import ./cupboard { Cupboard }
import ./demands { Demand, is_solution, wins }
import ./levels { Level }
import ./par { fewest_moves, is_par }
import ./search { lists_every_peace, peaceful_arrangements }
import ./stocking

pub type Puzzle {
  pub readonly cupboard: Cupboard,
  pub readonly demands: List<Demand>,
  pub readonly peaces: List<Arrangement>,  // For finding the way. A win is judged by the rules.
  pub readonly par: Int,
}
  // Every puzzle can be won.
  claim any peace in @peaces { is_solution(@cupboard, @demands, peace) }
  claim lists_every_peace(@cupboard, @peaces)
  // By `propose` and `circle` alone, par can be made, and can't be beaten.
  claim is_par(@cupboard, @demands, @par)

// Returns none if there's no way to win.
pub fn Puzzle.of(cupboard: Cupboard, demands: [Demand]) -> Puzzle? {
  claim (result is none) == every tried: Arrangement { not is_solution(cupboard, demands, tried) }
  claim if result is some(puzzle) {
    identical((puzzle.cupboard, puzzle.peaces), (cupboard, peaceful_arrangements(cupboard)))
      and puzzle.demands == demands
  }

  peaces = peaceful_arrangements(cupboard)
  if not peaces.any(peace => wins(cupboard, demands, peace)) { return none }
  Puzzle { cupboard, demands, peaces, par: fewest_moves(cupboard, demands, peaces) }
}

// The same level and seed always give the same puzzle.
pub fn Puzzle.deal(level: Level, seed: Int) -> Puzzle {
  claim cook.is_a_challenge(result.cupboard, result.peaces, result.demands)
  claim stocking.is_mutual(result.cupboard) and result.cupboard.containers.has(:soup)
  claim result.demands.size == level.demands and result.peaces.size >= level.peaces
  claim every _, ranking in result.cupboard.lids { ranking.size >= 2 }
  claim every _, ranking in result.cupboard.containers { ranking.size >= 2 }

  var rng = random.stream(seed, level.number())
  loop {
    cupboard = stocking.stock(level, edit rng)
    if not gives_everyone_a_choice(cupboard) { continue }
    peaces = peaceful_arrangements(cupboard)
    if peaces.size < level.peaces { continue }
    demands = cook.choose_demands(cupboard, peaces, level.demands, edit rng) else continue
    return Puzzle.of(cupboard, demands) else panic("the cook only asks for what's possible")
  }
}

fn gives_everyone_a_choice(cupboard: Cupboard) -> Bool {
  cupboard.lids.all((_, ranking) => ranking.size >= 2)
    and cupboard.containers.all((_, ranking) => ranking.size >= 2)
}

// The two have the same lids, containers, rankings and demands, in whatever order the cook asks.
pub spec fn Puzzle.repeats(self, other: Puzzle) -> Bool {
  @cupboard == other.cupboard
    and every demand: Demand { @demands.has(demand) == other.demands.has(demand) }
}

pub fn Puzzle.is_same_as(self, other: Puzzle) -> Bool {
  claim result == @repeats(other)

  @cupboard == other.cupboard and Set.of(@demands) == Set.of(other.demands)
}

pub fn Puzzle.is_won_by(self, arrangement: Arrangement) -> Bool {
  claim result == is_solution(@cupboard, @demands, arrangement)

  wins(@cupboard, @demands, arrangement)
}
