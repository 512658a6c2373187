// Why the open circles match the neighbors, one for one, and lead to every other peace.
part of circles

spec fn lists_every_neighbor(
  cupboard: Cupboard,
  from: Arrangement,
  neighbors: [Arrangement],
) -> Bool {
  (every other in neighbors { is_neighbor(cupboard, from, other) })
    and (every other: Arrangement {
      not is_neighbor(cupboard, from, other) or neighbors.has(other)
    })
    and search.has_no_repeats(neighbors)
}

pub spec fn reaches_every_neighbor(
  cupboard: Cupboard,
  from: Arrangement,
  circles: [List<Pair>],
) -> Bool {
  every other: Arrangement {
    not is_neighbor(cupboard, from, other)
      or any circle in circles { from.imagined_after(circle) == other }
  }
}

pub proof fn equal_neighbors(
  cupboard: Cupboard,
  from: Arrangement,
  to: Arrangement,
  same_from: Arrangement,
  same_to: Arrangement,
) {
  require is_neighbor(cupboard, from, to), from == same_from, to == same_to

  claim is_neighbor(cupboard, same_from, same_to)

  equals_stand_alike(cupboard, from, same_from, from)
  equals_stand_alike(cupboard, to, same_to, from)
  prove every third: Arrangement {
    if cupboard.is_stable(third) and lies_between(cupboard, same_from, third, same_to) {
      third == same_from or third == same_to
    }
  } by {
    prove lies_between(cupboard, from, third, to)
    nothing_comes_between(cupboard, from, third, to)
  }
}

proof fn every_neighbor_is_listed(
  cupboard: Cupboard,
  peaces: [Arrangement],
  from: Arrangement,
  neighbors: [Arrangement],
) {
  require lists_every_peace(cupboard, peaces)
  require identical(neighbors, peaces.filter(peace => is_neighbor(cupboard, from, peace)))

  claim lists_every_neighbor(cupboard, from, neighbors)

  prove every other: Arrangement {
    if is_neighbor(cupboard, from, other) { neighbors.has(other) }
  } by {
    if peaces.first_where(peace => peace == other) is some(listed) {
      equal_neighbors(cupboard, from, other, from, listed)
    }
  }
}

proof fn nothing_comes_between(
  cupboard: Cupboard,
  from: Arrangement,
  third: Arrangement,
  to: Arrangement,
) {
  require is_neighbor(cupboard, from, to),
    cupboard.is_stable(third),
    lies_between(cupboard, from, third, to)

  claim third == from or third == to
}

proof fn only_listed_peaces_come_between(
  cupboard: Cupboard,
  peaces: [Arrangement],
  from: Arrangement,
  to: Arrangement,
) {
  require lists_every_peace(cupboard, peaces), cupboard.is_stable(to)

  claim from == to or is_neighbor(cupboard, from, to) or any peace in peaces {
    lies_between(cupboard, from, peace, to) and peace != from and peace != to
  }

  prove every third: Arrangement {
    if cupboard.is_stable(third)
        and lies_between(cupboard, from, third, to)
        and third != from
        and third != to {
      any peace in peaces {
        lies_between(cupboard, from, peace, to) and peace != from and peace != to
      }
    }
  } by {
    if peaces.first_where(peace => peace == third) is some(listed) {
      equals_stand_alike(cupboard, listed, third, from)
      prove lies_between(cupboard, from, listed, to)
    }
  }
}

proof fn circle_to_a_neighbor_is_open(
  cupboard: Cupboard,
  from: Arrangement,
  circle: [Pair],
  neighbor: Arrangement,
) {
  require is_circle(from, circle), begins_with_first_lid(circle)
  require from.becomes(circle, neighbor), is_neighbor(cupboard, from, neighbor)

  claim is_open(cupboard, from, circle)

  prove every next: Arrangement {
    if from.becomes(circle, next) { is_neighbor(cupboard, from, next) }
  } by {
    equal_neighbors(cupboard, from, neighbor, from, next)
  }
}

proof fn each_neighbor_has_one_circle(
  cupboard: Cupboard,
  from: Arrangement,
  neighbors: [Arrangement],
  found: [List<Pair>],
) {
  require cupboard.is_stable(from), lists_every_neighbor(cupboard, from, neighbors)
  require found.size == neighbors.size
  require every at, circle in found {
    is_circle(from, circle)
      and begins_with_first_lid(circle)
      and every pair in circle { neighbors[at].pairs.has(pair) }
  }

  claim every circle in found { is_open(cupboard, from, circle) }
  claim every circle: List<Pair> {
    if is_open(cupboard, from, circle) { found.has(circle) }
  }

  claim found.all_distinct(circle => circle)
  claim reaches_every_neighbor(cupboard, from, found)

  prove every at, circle in found {
    from.imagined_after(circle) == neighbors[at] and is_open(cupboard, from, circle)
  } by {
    one_circle_reaches_a_neighbor(cupboard, from, circle, neighbors[at])
    circle_to_a_neighbor_is_open(cupboard, from, circle, neighbors[at])
  }

  prove every circle: List<Pair> {
    if is_open(cupboard, from, circle) { found.has(circle) }
  } by {
    if neighbors.find_where(other => other == from.imagined_after(circle)) is some(at) {
      has_one_spelling(from, circle, found[at])
    }
  }
}

proof fn has_one_spelling(from: Arrangement, a: [Pair], b: [Pair]) {
  require is_circle(from, a), begins_with_first_lid(a), is_circle(from, b), begins_with_first_lid(b)
  require from.imagined_after(a) == from.imagined_after(b)

  claim a == b

  next = from.imagined_after(a)
  only_the_circle_moves(from, a)
  only_the_circle_moves(from, b)
  prove every pair in a { next.pairs.has(pair) }
  prove every pair in b { next.pairs.has(pair) }
  prove not from.pairs.has(a[0]) and not from.pairs.has(b[0])
  prove b.has(a[0]) and a.has(b[0])
  last = min(a.size, b.size) - 1
  go_round_together(from, next, a, b, last)
  prove a[following(last, a.size)].lid == b[following(last, b.size)].lid
}

proof fn go_round_together(from: Arrangement, next: Arrangement, a: [Pair], b: [Pair], last: Int) {
  require 0 <= last < min(a.size, b.size), from.goes_round(a), from.goes_round(b), a[0] == b[0]
  require every pair in a { next.pairs.has(pair) }
  require every pair in b { next.pairs.has(pair) }

  claim every at in 0..=last { a[at] == b[at] }

  if last > 0 {
    go_round_together(from, next, a, b, last - 1)
    prove a[last - 1] == b[last - 1]
  }
}

proof fn no_gap_same_peace(cupboard: Cupboard, a: Arrangement, b: Arrangement) {
  require cupboard.is_stable(a), cupboard.is_stable(b), cupboard.gap(a, b) == 0

  claim a == b

  prove every entry in cupboard.lids.entry_list() { cupboard.lid_gain(entry.key, a, b) == 0 }

  same_places_same_peace(cupboard, a, b)
}

pub proof fn between_is_nearer(
  cupboard: Cupboard,
  from: Arrangement,
  middle: Arrangement,
  to: Arrangement,
) {
  require cupboard.is_stable(from), cupboard.is_stable(middle), cupboard.is_stable(to)
  require lies_between(cupboard, from, middle, to)

  claim middle == to or cupboard.gap(from, middle) < cupboard.gap(from, to)
  claim middle == from or cupboard.gap(middle, to) < cupboard.gap(from, to)

  gaps_add_up(cupboard, from, middle, to)

  // Neither part of the gap is 0, unless its ends are the same peace.
  if cupboard.gap(from, middle) == 0 { no_gap_same_peace(cupboard, from, middle) }
  if cupboard.gap(middle, to) == 0 { no_gap_same_peace(cupboard, middle, to) }
}

proof fn gaps_add_up(cupboard: Cupboard, from: Arrangement, middle: Arrangement, to: Arrangement) {
  require lies_between(cupboard, from, middle, to)

  claim cupboard.gap(from, middle) + cupboard.gap(middle, to) == cupboard.gap(from, to)
}

// If the goal isn't a neighbor, some nearer peace is on the way to it.
proof fn some_neighbor_is_on_the_way(
  cupboard: Cupboard,
  peaces: [Arrangement],
  from: Arrangement,
  goal: Arrangement,
) {
  require lists_every_peace(cupboard, peaces),
    cupboard.is_stable(from),
    cupboard.is_stable(goal),
    from != goal
  decreases cupboard.gap(from, goal)

  claim any peace in peaces {
    is_neighbor(cupboard, from, peace) and lies_between(cupboard, from, peace, goal)
  }

  if is_neighbor(cupboard, from, goal) {
    if peaces.first_where(peace => peace == goal) is some(listed) {
      equal_neighbors(cupboard, from, goal, from, listed)
      equals_stand_alike(cupboard, goal, listed, from)
      prove lies_between(cupboard, from, listed, goal)
    }
  } else {
    prove every third: Arrangement {
      if cupboard.is_stable(third)
          and lies_between(cupboard, from, third, goal)
          and third != from
          and third != goal {
        any peace in peaces {
          is_neighbor(cupboard, from, peace) and lies_between(cupboard, from, peace, goal)
        }
      }
    } by {
      between_is_nearer(cupboard, from, third, goal)
      some_neighbor_is_on_the_way(cupboard, peaces, from, third)
    }
  }
}

pub proof fn some_circle_is_on_the_way(
  cupboard: Cupboard,
  peaces: [Arrangement],
  from: Arrangement,
  listed: [List<Pair>],
  goal: Arrangement,
) {
  require lists_every_peace(cupboard, peaces), reaches_every_neighbor(cupboard, from, listed)
  require cupboard.is_stable(from), cupboard.is_stable(goal), from != goal

  claim any circle in listed {
    lies_between(cupboard, from, from.imagined_after(circle), goal)
  }

  some_neighbor_is_on_the_way(cupboard, peaces, from, goal)
  if peaces.first_where(
    peace => is_neighbor(cupboard, from, peace) and lies_between(cupboard, from, peace, goal)
  ) is some(neighbor) {
    if listed.first_where(circle => from.imagined_after(circle) == neighbor) is some(circle) {
      equals_stand_alike(cupboard, neighbor, from.imagined_after(circle), goal)
      prove lies_between(cupboard, from, from.imagined_after(circle), goal)
    }
  }
}

pub proof fn open_circle_keeps_the_peace(cupboard: Cupboard, from: Arrangement, circle: [Pair]) {
  require is_open(cupboard, from, circle)

  claim every pair in circle { cupboard.fits(pair) }
  claim every next: Arrangement {
    if from.becomes(circle, next) { cupboard.is_stable(next) }
  }

  only_the_circle_moves(from, circle)
  prove every next: Arrangement {
    if from.becomes(circle, next) { cupboard.is_stable(next) }
  } by {
    equals_stand_alike(cupboard, from.imagined_after(circle), next, from)
  }
}
