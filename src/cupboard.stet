// Who fits whom, who prefers whom, and who would run off together.
part proofs/cupboard

import ./arrangement { Arrangement }
import ./kitchenware { Container, Lid, Pair }

// Everything in the cupboard, with its ranking of what it fits, favorite first.
pub data Cupboard { lids: Map<Lid, List<Container>>, containers: Map<Container, List<Lid>> }

pub fn Cupboard.fits(self, pair: Pair) -> Bool {
  // Two things fit when each has ranked the other.
  claim result
    == ((any lid, ranking in @lids { lid == pair.lid and ranking.has(pair.container) })
      and (any container, ranking in @containers {
        container == pair.container and ranking.has(pair.lid)
      }))

  @lids.get(pair.lid) is some(containers)
    and containers.has(pair.container)
    and @containers.get(pair.container) is some(lids)
    and lids.has(pair.lid)
}

// The suitor has a place in the ranking, and the partner has neither that place nor a better one.
spec fn ranks_above<T: Exact>(ranking: [T], suitor: T, partner: T) -> Bool {
  any place in 0..ranking.size {
    ranking[place] == suitor and every better in 0..=place { ranking[better] != partner }
  }
}

// The two fit, and each is either alone or ranks the other strictly above its partner.
pub spec fn Cupboard.prefer_each_other(self, arrangement: Arrangement, pair: Pair) -> Bool {
  containers = @lids.get(pair.lid) else return false
  lids = @containers.get(pair.container) else return false
  containers.has(pair.container) and lids.has(pair.lid) and every present in arrangement.pairs {
    (present.lid != pair.lid or ranks_above(containers, pair.container, present.container))
      and (present.container != pair.container or ranks_above(lids, pair.lid, present.lid))
  }
}

pub spec fn Cupboard.is_stable(self, arrangement: Arrangement) -> Bool {
  every pair in arrangement.pairs { @fits(pair) }
    and every pair: Pair { not @prefer_each_other(arrangement, pair) }
}

// Anyone in the ranking is better than being alone.
fn prefers<T: Equal + Copy>(ranking: [T], suitor: T, partner: T?) -> Bool {
  claim result
    == if partner is some(present) {
      ranks_above(ranking, suitor, present)
    } else {
      ranking.has(suitor)
    }

  for choice in ranking {
    if partner == choice { return false }
    if suitor == choice { return true }
  }

  false
}

pub fn Cupboard.would_elope(self, arrangement: Arrangement, pair: Pair) -> Bool {
  claim result == @prefer_each_other(arrangement, pair)

  containers = @lids.get(pair.lid) else return false
  lids = @containers.get(pair.container) else return false
  prefers(containers, pair.container, arrangement.container_of(pair.lid))
    and prefers(lids, pair.lid, arrangement.lid_of(pair.container))
}

pub fn Cupboard.elopements(self, arrangement: Arrangement) -> List<Pair> {
  claim every pair: Pair { result.has(pair) == @prefer_each_other(arrangement, pair) }

  // Nobody is accused of eloping with its own partner, or with something that it doesn't fit.
  claim every pair in result { not arrangement.pairs.has(pair) and @fits(pair) }

  kitchenware.all_pairs().filter(pair => @would_elope(arrangement, pair))
}

pub fn Cupboard.is_peaceful(self, arrangement: Arrangement) -> Bool {
  claim result == @is_stable(arrangement)

  arrangement.pairs.all(pair => @fits(pair)) and @elopements(arrangement).is_empty()
}

// How many in the ranking are better than this partner, or than none.
spec fn regret<T: Exact>(ranking: [T], partner: T?) -> Int {
  claim 0 <= result <= ranking.size

  present = partner else return ranking.size
  ranking.count(choice => ranks_above(ranking, choice, present))
}

pub spec fn Cupboard.lid_regret(self, lid: Lid, partner: Container?) -> Int {
  opaque

  if @lids.get(lid) is some(ranking) { regret(ranking, partner) } else { 0 }
}

pub spec fn Cupboard.container_regret(self, container: Container, partner: Lid?) -> Int {
  opaque
  if @containers.get(container) is some(ranking) { regret(ranking, partner) } else { 0 }
}

// How many places a lid moves up its ranking. It's negative for a move down.
pub spec fn Cupboard.lid_gain(self, lid: Lid, from: Arrangement, to: Arrangement) -> Int {
  @lid_regret(lid, from.container_of(lid)) - @lid_regret(lid, to.container_of(lid))
}

pub spec fn Cupboard.container_gain(
  self,
  container: Container,
  from: Arrangement,
  to: Arrangement,
) -> Int {
  @container_regret(container, from.lid_of(container))
    - @container_regret(container, to.lid_of(container))
}

// How many places the lids move in their rankings, in all.
pub spec fn Cupboard.gap(self, from: Arrangement, to: Arrangement) -> Int {
  claim result >= 0

  @lids.entry_list().sum(entry => @lid_gain(entry.key, from, to).abs())
}

pub fn Cupboard.regret_of(self, lid: Lid, partner: Container?) -> Int {
  claim result == @lid_regret(lid, partner)

  ranking = @lids.get(lid) else return 0
  ranking.count(container => prefers(ranking, container, partner))
}

// For each lid, how many containers it would rather be on.
pub fn Cupboard.regrets(self, arrangement: Arrangement) -> List<Int> {
  claim result
    == @lids.entry_list().map(entry => @lid_regret(entry.key, arrangement.container_of(entry.key)))

  @lids.map((lid, _) => @regret_of(lid, arrangement.container_of(lid)))
}
