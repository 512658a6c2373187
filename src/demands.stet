// What the cook asks for, and what it takes to win.
import ./arrangement { Arrangement }
import ./cupboard { Cupboard }
import ./kitchenware { Container, Lid, Pair, Quality }

pub type Demand =
  | covered(Container, Quality)
  | apart(Pair)
  | pampered_lid(Lid, top: Size)  // It has to get one of its `top` favorites.
  | pampered_container(Container, top: Size)

spec fn is_among_top<T: Exact>(ranking: [T], top: Int, partner: T) -> Bool {
  any place in 0..ranking.size { place < top and ranking[place] == partner }
}

pub spec fn Demand.holds(self, cupboard: Cupboard, arrangement: Arrangement) -> Bool {
  match self {
    :covered(container, quality) => any pair in arrangement.pairs {
      pair.container == container and pair.lid.qualities.has(quality)
    }
    :apart(banned) => every pair in arrangement.pairs { pair != banned }
    :pampered_lid(lid, top) => cupboard.lids.get(lid) is some(ranking)
      and any pair in arrangement.pairs {
        pair.lid == lid and is_among_top(ranking, top, pair.container)
      }
    :pampered_container(container, top) => cupboard.containers.get(container) is some(ranking)
      and any pair in arrangement.pairs {
        pair.container == container and is_among_top(ranking, top, pair.lid)
      }
  }
}

pub fn Demand.is_met(self, cupboard: Cupboard, arrangement: Arrangement) -> Bool {
  claim result == @holds(cupboard, arrangement)

  match self {
    :covered(container, quality) =>
      arrangement.lid_of(container) is some(lid) and lid.qualities.has(quality)
    :apart(pair) => not arrangement.pairs.has(pair)
    :pampered_lid(lid, top) => {
      ranking = cupboard.lids.get(lid) else return false
      arrangement.container_of(lid) is some(partner) and ranking.first_items(top).has(partner)
    }
    :pampered_container(container, top) => {
      ranking = cupboard.containers.get(container) else return false
      arrangement.lid_of(container) is some(partner) and ranking.first_items(top).has(partner)
    }
  }
}

pub spec fn is_solution(cupboard: Cupboard, demands: [Demand], arrangement: Arrangement) -> Bool {
  cupboard.is_stable(arrangement)
    and every demand in demands { demand.holds(cupboard, arrangement) }
}

pub fn are_met(cupboard: Cupboard, demands: [Demand], arrangement: Arrangement) -> Bool {
  demands.all(demand => demand.is_met(cupboard, arrangement))
}

pub fn wins(cupboard: Cupboard, demands: [Demand], arrangement: Arrangement) -> Bool {
  claim result == is_solution(cupboard, demands, arrangement)

  are_met(cupboard, demands, arrangement) and cupboard.is_peaceful(arrangement)
}
