// Which lid is on which container.
import ./kitchenware { Container, Lid, Pair }

pub type Arrangement { pub readonly pairs: Set<Pair> }
  // Nothing has more than one partner.
  claim every a in @pairs {
    every b in @pairs { (a.lid == b.lid) == (a.container == b.container) }
  }
  claim @pairs.size <= Lid.all.size

pub Arrangement is Equal

pub fn Arrangement.new() -> Arrangement {
  claim result.pairs.is_empty()

  Arrangement { pairs: Set() }
}

pub fn Arrangement.container_of(self, lid: Lid) -> Container? {
  claim if result is some(container) { @pairs.has(Pair { lid, container }) }
  claim every pair in @pairs {
    if pair.lid == lid { result == pair.container }
  }

  for pair in @pairs {
    if pair.lid == lid { return pair.container }
  }

  none
}

pub fn Arrangement.lid_of(self, container: Container) -> Lid? {
  claim if result is some(lid) { @pairs.has(Pair { lid, container }) }
  claim every pair in @pairs {
    if pair.container == container { result == pair.lid }
  }

  for pair in @pairs {
    if pair.container == container { return pair.lid }
  }

  none
}

// Joins a pair. Their old partners are left alone, and nobody else moves.
pub fn Arrangement.put(edit self, joined: Pair) {
  claim never panics
  claim every pair: Pair {
    @pairs.has(pair)
      == (pair == joined
        or ((old @pairs).has(pair)
          and pair.lid != joined.lid
          and pair.container != joined.container))
  }

  @pairs.retain(pair => pair.lid != joined.lid and pair.container != joined.container)
  @pairs.add(joined)
  proof pigeonhole_in_range(@pairs.keys(), pair => Int(pair.lid), 0, Lid.all.size)
}

pub fn Arrangement.lift(edit self, lid: Lid) {
  claim every pair: Pair {
    @pairs.has(pair) == ((old @pairs).has(pair) and pair.lid != lid)
  }

  claim @pairs.size == (old @pairs).size - Int((old self).container_of(lid) is not none)

  container = @container_of(lid) else return
  @pairs.swap_remove(Pair { lid, container })
}

pub spec fn has_no_rival(pair: Pair, others: [Pair]) -> Bool {
  every other in others {
    (other.lid == pair.lid) == (other.container == pair.container)
  }
}

// Whether a pair is together once the others have been joined, from left to right. The last of
// them that names its lid or its container decides.
pub spec fn Arrangement.has_after(self, joined: [Pair], pair: Pair) -> Bool {
  claim if result { @pairs.has(pair) or joined.has(pair) }
  claim if (@pairs.has(pair) or joined.has(pair)) and has_no_rival(pair, joined) { result }

  last = joined.last() else return @pairs.has(pair)
  if last.lid == pair.lid or last.container == pair.container { return last == pair }
  @has_after(joined[..joined.size - 1], pair)
}

pub spec fn Arrangement.becomes(self, joined: [Pair], next: Arrangement) -> Bool {
  every pair: Pair { next.pairs.has(pair) == @has_after(joined, pair) }
}

// Returns what this arrangement becomes when each pair is joined in turn.
pub fn Arrangement.after(self, joined: [Pair]) -> Arrangement {
  claim never panics
  claim terminates
  claim @becomes(joined, result)
  claim every pair in result.pairs { @pairs.has(pair) or joined.has(pair) }
  claim every pair: Pair {
    if (@pairs.has(pair) or joined.has(pair)) and has_no_rival(pair, joined) {
      result.pairs.has(pair)
    }
  }

  var next = copy self
  for pair in joined { next.put(pair) }

  next
}

pub fn Arrangement.of(pairs: [Pair]) -> Arrangement { Arrangement().after(pairs) }

// The place after `at` in a circle.
pub spec fn following(at: Int, size: Int) -> Int {
  if at + 1 < size { at + 1 } else { 0 }
}

// Returns the new pairs when each lid takes the next one's container, and the last takes the
// first's.
pub fn swapped(circle: [Pair]) -> List<Pair> {
  claim result.size == circle.size
  claim every at in 0..circle.size {
    result[at].lid == circle[at].lid
      and result[at].container == circle[following(at, circle.size)].container
  }

  List.filled_by(circle.size, at => Pair {
    lid: circle[at].lid,
    container: circle[(at + 1) % circle.size].container,
  })
}

// The pairs have different lids, and each takes the next one's container.
pub spec fn Arrangement.goes_round(self, circle: [Pair]) -> Bool {
  circle.all_distinct(pair => pair.lid) and every at in 0..circle.size {
    @lid_of(circle[at].container) == circle[following(at, circle.size)].lid
  }
}

pub proof fn only_the_circle_moves(before: Arrangement, circle: [Pair]) {
  require before.goes_round(circle)

  claim every pair in circle { before.has_after(circle, pair) }
  claim every pair: Pair {
    before.has_after(circle, pair) == before.pairs.has(pair)
      or any new in circle { new.lid == pair.lid }
  }
}

fn Arrangement.with_pair(self, pair: Pair) -> Arrangement {
  var next = copy self
  next.put(pair)
  next
}

// `after`, for a lemma that needs an arrangement which the code never builds. A proof can't tell
// that the loop in `after` has enough memory to return.
pub spec fn Arrangement.imagined_after(self, joined: [Pair]) -> Arrangement {
  opaque

  claim @becomes(joined, result)

  last = joined.last() else return self
  @imagined_after(joined[..joined.size - 1]).with_pair(last)
}
