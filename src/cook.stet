// Chooses demands that turn a cupboard into a puzzle.
import random { Rng }
import ./arrangement { Arrangement }
import ./cupboard { Cupboard }
import ./demands { Demand, are_met }
import ./kitchenware { Container, Pair, Quality }

const attempts = 100
const most_solutions = 2
const most_favorites = 3

table need(container: Container) -> Quality {
  :soup or :lunch             => :leakproof
  :kimchi or :mystery or :tea => :airtight
  :noodle or :rice            => :heatproof
  :jam or :pie                => :clear
}

// Returns `count` demands, of which the first is about what covers a container. Returns none if it
// finds no good ones for this cupboard.
pub fn choose_demands(
  cupboard: Cupboard,
  peaces: [Arrangement],
  count: Size,
  edit rng: Rng,
) -> List<Demand>? {
  useful = possible_demands(cupboard)
    .filter(demand => not peaces.all(peace => demand.is_met(cupboard, peace)))
  for _ in 0..attempts {
    goal = try rng.choice(peaces)
    candidates = useful.filter(demand => demand.is_met(cupboard, goal))
    first = rng.choice(candidates.filter(demand => demand is :covered(_, _))) else continue
    var chosen = rng.sample(candidates, count - 1)
    chosen.insert(0, first)
    if chosen.size == count and is_challenging(cupboard, peaces, chosen) { return chosen }
  }

  none
}

fn possible_demands(cupboard: Cupboard) -> List<Demand> {
  var possible = List<Demand>()
  for lid, ranking in cupboard.lids {
    for container in ranking { possible.push(:apart(Pair { lid, container })) }
    for top in 1..=most_favorites { possible.push(:pampered_lid(lid, top)) }
  }

  for container, _ in cupboard.containers {
    possible.push(:covered(container, need(container)))
    for top in 1..=most_favorites { possible.push(:pampered_container(container, top)) }
  }

  possible
}

// Few arrangements win, letting one side have its way doesn't, and every demand matters.
fn is_challenging(cupboard: Cupboard, peaces: [Arrangement], chosen: [Demand]) -> Bool {
  solutions = peaces.filter(peace => are_met(cupboard, chosen, peace))
  if not 1 <= solutions.size <= most_solutions { return false }
  for at in 0..chosen.size {
    others = chosen[..at] + chosen[at + 1..]
    if peaces.count(peace => are_met(cupboard, others, peace)) == solutions.size { return false }
  }

  solutions.all(solution => is_compromise(cupboard, peaces, solution))
}

fn is_compromise(cupboard: Cupboard, peaces: [Arrangement], arrangement: Arrangement) -> Bool {
  regret = cupboard.regrets(arrangement).sum()
  others = peaces.map(peace => cupboard.regrets(peace).sum())
  others.any(other => other < regret) and others.any(other => other > regret)
}
