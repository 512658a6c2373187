// Chooses demands that turn a cupboard into a puzzle.
import random { Rng }
import ./arrangement { Arrangement }
import ./cupboard { Cupboard, totals_show_who_gains }
import ./demands { Demand, are_met, is_solution }
import ./kitchenware { Container, Lid, Pair, Quality }

const attempts = 100
const most_solutions = 2
const most_favorites = 3

table need(container: Container) -> Quality {
  :soup or :lunch             => :leakproof
  :kimchi or :mystery or :tea => :airtight
  :noodle or :rice            => :heatproof
  :jam or :pie                => :clear
}

// For each demand, some peace would win without it, and doesn't with it.
spec fn all_matter(cupboard: Cupboard, peaces: [Arrangement], chosen: [Demand]) -> Bool {
  every at in 0..chosen.size {
    any peace in peaces { fails_only(cupboard, chosen, at, peace) }
  }
}

spec fn fails_only(cupboard: Cupboard, chosen: [Demand], at: Int, peace: Arrangement) -> Bool {
  every other, demand in chosen { demand.holds(cupboard, peace) == (other != at) }
}

// Some lid would do better in another peace, and so would some container.
spec fn is_best_for_neither(cupboard: Cupboard, peaces: [Arrangement], peace: Arrangement) -> Bool {
  (any other in peaces {
    any lid: Lid { cupboard.lid_gain(lid, peace, other) > 0 }
  })
    and any other in peaces {
      any container: Container { cupboard.container_gain(container, peace, other) > 0 }
    }
}

pub spec fn is_a_challenge(cupboard: Cupboard, peaces: [Arrangement], chosen: [Demand]) -> Bool {
  peaces.count(peace => is_solution(cupboard, chosen, peace)) is 1 | 2
    and all_matter(cupboard, peaces, chosen)
    and every peace in peaces {
      not is_solution(cupboard, chosen, peace) or is_best_for_neither(cupboard, peaces, peace)
    }
}

// Returns `count` demands, of which the first is about what covers a container. Returns none if it
// finds no good ones for this cupboard.
pub fn choose_demands(
  cupboard: Cupboard,
  peaces: [Arrangement],
  count: Size,
  edit rng: Rng,
) -> List<Demand>? {
  proved require every peace in peaces { cupboard.is_stable(peace) }
  claim if result is some(chosen) {
    chosen.size == count and is_a_challenge(cupboard, peaces, chosen)
  }

  useful = possible_demands(cupboard)
    .filter(demand => not peaces.all(peace => demand.is_met(cupboard, peace)))
  for _ in 0..attempts {
    goal = try rng.choice(peaces)
    candidates = useful.filter(demand => demand.is_met(cupboard, goal))
    first = rng.choice(candidates.filter(demand => demand is :covered(_, _))) else continue
    var chosen = rng.sample(candidates, count - 1)
    chosen.insert(0, first)
    if chosen.size == count and is_challenging(cupboard, peaces, chosen) { return chosen }
  }

  none
}

fn possible_demands(cupboard: Cupboard) -> List<Demand> {
  var possible = List<Demand>()
  for lid, ranking in cupboard.lids {
    for container in ranking { possible.push(:apart(Pair { lid, container })) }
    for top in 1..=most_favorites { possible.push(:pampered_lid(lid, top)) }
  }

  for container, _ in cupboard.containers {
    possible.push(:covered(container, need(container)))
    for top in 1..=most_favorites { possible.push(:pampered_container(container, top)) }
  }

  possible
}

// Few arrangements win, letting one side have its way doesn't, and every demand matters.
fn is_challenging(cupboard: Cupboard, peaces: [Arrangement], chosen: [Demand]) -> Bool {
  proved require every peace in peaces { cupboard.is_stable(peace) }
  claim if result { is_a_challenge(cupboard, peaces, chosen) }

  solutions = peaces.filter(peace => are_met(cupboard, chosen, peace))
  prove solutions.size == peaces.count(peace => is_solution(cupboard, chosen, peace))
  if not 1 <= solutions.size <= most_solutions { return false }
  for at in 0..chosen.size {
    invariant every done in 0..at {
      any peace in peaces { fails_only(cupboard, chosen, done, peace) }
    }

    others = chosen[..at] + chosen[at + 1..]
    if peaces.count(peace => are_met(cupboard, others, peace)) == solutions.size { return false }
    prove any peace in peaces {
      are_met(cupboard, others, peace) != are_met(cupboard, chosen, peace)
    }

    prove every peace in peaces {
      are_met(cupboard, others, peace) == are_met(cupboard, chosen, peace)
        or fails_only(cupboard, chosen, at, peace)
    }
  }

  solutions.all(solution => is_compromise(cupboard, peaces, solution))
}

fn is_compromise(cupboard: Cupboard, peaces: [Arrangement], arrangement: Arrangement) -> Bool {
  proved require every peace in peaces { cupboard.is_stable(peace) }
  claim if result and cupboard.is_stable(arrangement) {
    is_best_for_neither(cupboard, peaces, arrangement)
  }

  prove every peace in peaces {
    if cupboard.is_stable(arrangement) {
      (cupboard.regrets(peace).sum() >= cupboard.regrets(arrangement).sum()
          or any lid: Lid { cupboard.lid_gain(lid, arrangement, peace) > 0 })
        and (cupboard.regrets(peace).sum() <= cupboard.regrets(arrangement).sum()
          or any container: Container {
            cupboard.container_gain(container, arrangement, peace) > 0
          })
    }
  } by {
    totals_show_who_gains(cupboard, arrangement, peace)
  }

  regret = cupboard.regrets(arrangement).sum()
  others = peaces.map(peace => cupboard.regrets(peace).sum())
  others.any(other => other < regret) and others.any(other => other > regret)
}
