// The circles of exchanges that lead from a peace to its neighbors. A circle is a list of the new
// pairs, in which each lid has taken the next one's container.
import ./arrangement { Arrangement }
import ./cupboard { Cupboard }
import ./kitchenware { Lid, Pair }
import ./sides { keeps_partnered }

pub spec fn is_circle(from: Arrangement, pairs: [Pair]) -> Bool {
  pairs.size >= 2 and from.goes_round(pairs)
}

// Those in which the lids move up come first, and each group is in the order of its first lids.
pub fn open_circles(
  cupboard: Cupboard,
  peaces: [Arrangement],
  present: Arrangement,
) -> List<List<Pair>> {
  peaces
    .filter(peace => are_neighbors(cupboard, peaces, present, peace))
    .filter_map(neighbor => first_circle(present, neighbor))
    .sorted_by(circle => (not lids_move_up(cupboard, present, circle), Int(circle[0].lid)))
}

// In a circle that keeps the peace, the lids all move the same way.
pub fn lids_move_up(cupboard: Cupboard, present: Arrangement, circle: [Pair]) -> Bool {
  Pair { lid, container } = circle[0]
  cupboard.regret_of(lid, container) < cupboard.regret_of(lid, present.container_of(lid))
}

fn are_neighbors(
  cupboard: Cupboard,
  peaces: [Arrangement],
  from: Arrangement,
  to: Arrangement,
) -> Bool {
  from != to
    and peaces.all(
      third => not is_between(cupboard, from, third, to) or third == from or third == to
    )
}

fn is_between(cupboard: Cupboard, from: Arrangement, middle: Arrangement, to: Arrangement) -> Bool {
  Lid.all.all(lid => {
    start = cupboard.regret_of(lid, from.container_of(lid))
    end = cupboard.regret_of(lid, to.container_of(lid))
    min(start, end) <= cupboard.regret_of(lid, middle.container_of(lid)) <= max(start, end)
  })
}

// All peaceful arrangements leave the same things single, so two of them differ only by circles of
// exchanges. Returns the one that begins with the first lid to move, or none if they're the same.
pub fn first_circle(from: Arrangement, to: Arrangement) -> List<Pair>? {
  claim terminates
  claim (result is none) == every new in to.pairs { from.pairs.has(new) }
  claim if result is some(pairs) {
    is_circle(from, pairs) and every new in pairs { to.pairs.has(new) }
  }

  var pair = try to.pairs.difference(from.pairs).keys().min_by(new => Int(new.lid))
  var circle = List<Pair>()
  while not circle.has(pair) {
    invariant to.pairs.has(pair) and not from.pairs.has(pair)
    invariant every new in circle { to.pairs.has(new) }
    invariant circle.all_distinct(new => new.lid)
    invariant every at in 0..circle.size {
      from.lid_of(circle[at].container)
        == if at + 1 < circle.size { circle[at + 1].lid } else { pair.lid }
    }

    decreases Lid.all.size - circle.size

    proof pigeonhole_in_range(circle, new => Int(new.lid), 0, Lid.all.size)
    prove circle.size <= Lid.all.size
    circle.push(pair)
    prove if keeps_partnered(to, from) { from.lid_of(pair.container) is not none }
    lid = from.lid_of(pair.container) else panic("every peace covers the same containers")
    prove if keeps_partnered(from, to) { to.container_of(lid) is not none }
    container = to.container_of(lid) else panic("every peace uses the same lids")
    pair = Pair { lid, container }
  }

  prove every at in 1..circle.size { circle[at] != pair } by {
    prove circle[at - 1].container != circle[circle.size - 1].container
  }

  circle
}
