// The circles of exchanges that lead from a peace to its neighbors. A circle is a list of the new
// pairs, in which each lid has taken the next one's container.
part proofs/circles, proofs/rotations

import ./arrangement { Arrangement, following, only_the_circle_moves }
import ./cupboard { Cupboard, elopes_by_gain, equals_stand_alike, has_no_ties }
import ./kitchenware { Lid, Pair }
import ./search { lists_every_peace }
import ./sides {
  Side, counts_members, elopes_by_wants, keeps_partnered, losers_pair_with_winners,
  regrouping_leaves_nobody_out, same_places_same_peace, same_things_are_single,
}

pub spec fn is_circle(from: Arrangement, pairs: [Pair]) -> Bool {
  pairs.size >= 2 and from.goes_round(pairs)
}

spec fn begins_with_first_lid(circle: [Pair]) -> Bool {
  every pair in circle { Int(circle[0].lid) <= Int(pair.lid) }
}

// The lid ranks its container in `middle` between its other two, ends included.
spec fn ranks_between(
  cupboard: Cupboard,
  lid: Lid,
  from: Arrangement,
  middle: Arrangement,
  to: Arrangement,
) -> Bool {
  partway = cupboard.lid_gain(lid, from, middle)
  whole = cupboard.lid_gain(lid, from, to)
  0 <= partway <= whole or whole <= partway <= 0
}

pub spec fn lies_between(
  cupboard: Cupboard,
  from: Arrangement,
  middle: Arrangement,
  to: Arrangement,
) -> Bool {
  every lid: Lid { ranks_between(cupboard, lid, from, middle, to) }
}

// It's another peace, with no third peace between the two.
pub spec fn is_neighbor(cupboard: Cupboard, from: Arrangement, to: Arrangement) -> Bool {
  opaque

  claim if result { cupboard.is_stable(to) and from != to }

  cupboard.is_stable(to) and from != to and every third: Arrangement {
    not (cupboard.is_stable(third) and lies_between(cupboard, from, third, to))
      or third == from
      or third == to
  }
}

// A circle could be written from any of its lids, and counts only as written from the first.
pub spec fn is_open(cupboard: Cupboard, from: Arrangement, circle: [Pair]) -> Bool {
  is_circle(from, circle) and begins_with_first_lid(circle) and every next: Arrangement {
    not from.becomes(circle, next) or is_neighbor(cupboard, from, next)
  }
}

// Those in which the lids move up come first, and each group is in the order of its first lids.
pub fn open_circles(
  cupboard: Cupboard,
  peaces: [Arrangement],
  present: Arrangement,
) -> List<List<Pair>> {
  proved require lists_every_peace(cupboard, peaces), cupboard.is_stable(present)
  claim never panics
  claim terminates
  claim every circle in result { is_open(cupboard, present, circle) }
  claim every circle: List<Pair> {
    if is_open(cupboard, present, circle) { result.has(circle) }
  }

  claim result.all_distinct(circle => circle)
  claim reaches_every_neighbor(cupboard, present, result)

  neighbors = neighbors_of(cupboard, peaces, present)
  found = neighbors.map(neighbor => circle_to(cupboard, present, neighbor))
  proof each_neighbor_has_one_circle(cupboard, present, neighbors, found)
  found.sorted_by(circle => (not lids_move_up(cupboard, present, circle), Int(circle[0].lid)))
}

// In a circle that keeps the peace, the lids all move the same way.
pub fn lids_move_up(cupboard: Cupboard, present: Arrangement, circle: [Pair]) -> Bool {
  Pair { lid, container } = circle[0]
  cupboard.regret_of(lid, container) < cupboard.regret_of(lid, present.container_of(lid))
}

fn neighbors_of(
  cupboard: Cupboard,
  peaces: [Arrangement],
  present: Arrangement,
) -> List<Arrangement> {
  proved require lists_every_peace(cupboard, peaces)
  claim lists_every_neighbor(cupboard, present, result)

  neighbors = peaces.filter(peace => are_neighbors(cupboard, peaces, present, peace))
  proof every_neighbor_is_listed(cupboard, peaces, present, neighbors)
  neighbors
}

fn are_neighbors(
  cupboard: Cupboard,
  peaces: [Arrangement],
  from: Arrangement,
  to: Arrangement,
) -> Bool {
  proved require lists_every_peace(cupboard, peaces), cupboard.is_stable(to)
  claim result == is_neighbor(cupboard, from, to)

  proof only_listed_peaces_come_between(cupboard, peaces, from, to)
  from != to
    and peaces.all(
      third => not is_between(cupboard, from, third, to) or third == from or third == to
    )
}

pub fn is_between(
  cupboard: Cupboard,
  from: Arrangement,
  middle: Arrangement,
  to: Arrangement,
) -> Bool {
  claim result == lies_between(cupboard, from, middle, to)

  Lid.all.all(lid => {
    (start, here, end) = (from.container_of(lid), middle.container_of(lid), to.container_of(lid))
    if here == start or here == end { return true }  // This saves searching the lid's ranking.
    (first, last) = (cupboard.regret_of(lid, start), cupboard.regret_of(lid, end))
    min(first, last) <= cupboard.regret_of(lid, here) <= max(first, last)
  })
}

// All peaceful arrangements leave the same things single, so two of them differ only by circles of
// exchanges. Returns the one that begins with the first lid to move.
fn circle_to(cupboard: Cupboard, from: Arrangement, to: Arrangement) -> List<Pair> {
  proved require cupboard.is_stable(from), is_neighbor(cupboard, from, to)
  claim never panics
  claim terminates
  claim is_circle(from, result) and every new in result { to.pairs.has(new) }
  claim begins_with_first_lid(result)

  proof same_things_are_single(cupboard, from, to)
  proof same_things_are_single(cupboard, to, from)
  var pair = to.pairs.difference(from.pairs).keys().min_by(new => Int(new.lid))
    else panic("neighbors differ")
  spec first = pair
  prove every new in to.pairs { from.pairs.has(new) or Int(first.lid) <= Int(new.lid) }
  var circle = List<Pair>()
  while not circle.has(pair) {
    invariant to.pairs.has(pair) and not from.pairs.has(pair)
    invariant every new in circle { to.pairs.has(new) and Int(first.lid) <= Int(new.lid) }
    invariant first == if circle.is_empty() { pair } else { circle[0] }
    invariant circle.all_distinct(new => new.lid)
    invariant every at in 0..circle.size {
      from.lid_of(circle[at].container)
        == if at + 1 < circle.size { circle[at + 1].lid } else { pair.lid }
    }

    decreases Lid.all.size - circle.size

    proof pigeonhole_in_range(circle, new => Int(new.lid), 0, Lid.all.size)
    circle.push(pair)
    prove from.lid_of(pair.container) is not none
    lid = from.lid_of(pair.container) else panic("every peace covers the same containers")
    prove to.container_of(lid) is not none
    container = to.container_of(lid) else panic("every peace uses the same lids")
    pair = Pair { lid, container }
  }

  prove every at in 1..circle.size { circle[at] != pair }

  circle
}
