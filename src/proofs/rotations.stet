// Why two neighboring peaces differ by just one circle.
//
// One side has members who are worse off in the goal. Each of them has a fallback: its favorite
// among those who would take it. That takes the partner of another such member, so some of them
// take just each other's partners. The result is peaceful, and so is any one of its circles,
// which moves nobody past the goal.
part of circles

// A trip between two peaceful arrangements, seen from the side that will move down.
spec data Trip { cupboard: Cupboard, side: Side, from: Arrangement, goal: Arrangement }

spec fn Trip.is_peaceful(self) -> Bool { @cupboard.is_stable(@from) and @cupboard.is_stable(@goal) }

spec fn Trip.losses(self) -> [Pair] { @side.losses(@cupboard, @from, @goal) }

spec fn Trip.is_offered(self, pair: Pair) -> Bool {
  @cupboard.fits(pair) and @side.other().wants(@cupboard, @from, pair)
}

spec fn Trip.is_fallback(self, pair: Pair) -> Bool {
  @side.is_among(@losses(), pair) and @is_offered(pair) and every rival: Pair {
    @side.member(rival) != @side.member(pair)
      or not @is_offered(rival)
      or @side.regret(@cupboard, pair) <= @side.regret(@cupboard, rival)
  }
}

// Some members have moved to their fallbacks, and nothing was left single.
spec fn Trip.can_step_to(self, next: Arrangement) -> Bool {
  keeps_partnered(@from, next)
    and (any pair in next.pairs { not @from.pairs.has(pair) })
    and every pair in next.pairs { @from.pairs.has(pair) or @is_fallback(pair) }
}

// The favorite of the offers to the pair's member, or none if it has no offer.
spec fn Trip.best_offer(self, pairs: [Pair], held: Pair) -> Pair? {
  opaque

  claim if result is some(best) {
    @side.member(best) == @side.member(held) and @is_offered(best)
  }

  claim every rival in pairs {
    if @side.member(rival) == @side.member(held) and @is_offered(rival) {
      result is some(best) and @side.regret(@cupboard, best) <= @side.regret(@cupboard, rival)
    }
  }

  last = try pairs.last()
  earlier = @best_offer(pairs[..pairs.size - 1], held)
  if @side.member(last) != @side.member(held) or not @is_offered(last) { return earlier }
  if earlier is some(other) and @side.regret(@cupboard, other) <= @side.regret(@cupboard, last) {
    return other
  }

  last
}

spec fn Trip.fallback(self, held: Pair) -> Pair {
  opaque

  claim @side.member(result) == @side.member(held)

  @best_offer(kitchenware.all_pairs(), held) else held
}

// The first pair's member would take the second one's partner.
spec fn Trip.displaces(self, held: Pair, other: Pair) -> Bool {
  @side.other().member(@fallback(held)) == @side.other().member(other)
}

// Its partner in the goal would take it, so it has at least that offer.
proof fn has_a_fallback(trip: Trip, held: Pair) {
  require trip.is_peaceful(), trip.losses().has(held)

  claim trip.is_fallback(trip.fallback(held))

  losers_pair_with_winners(trip.side, trip.cupboard, trip.from, trip.goal)
  prove any offer in trip.goal.pairs {
    trip.side.member(offer) == trip.side.member(held) and trip.is_offered(offer)
  }

  prove trip.best_offer(kitchenware.all_pairs(), held) == trip.fallback(held)
}

// Both members of a fallback move toward what they have in the goal, and not past it.
proof fn fallback_is_on_the_way(trip: Trip, pair: Pair) {
  require trip.is_peaceful(), trip.is_fallback(pair)

  claim not trip.side.wants(trip.cupboard, trip.from, pair)
  claim any last in trip.goal.pairs {
    trip.side.member(last) == trip.side.member(pair)
      and trip.side.regret(trip.cupboard, pair) <= trip.side.regret(trip.cupboard, last)
  }

  claim not trip.side.other().wants(trip.cupboard, trip.goal, pair)
  claim trip.side.other().is_among(trip.losses(), pair)

  Trip { cupboard, side, from, goal } = trip
  elopes_by_wants(side, cupboard, from, pair)
  elopes_by_wants(side, cupboard, goal, pair)
  losers_pair_with_winners(side, cupboard, from, goal)
  losers_pair_with_winners(side.other(), cupboard, goal, from)
  won = side.other().losses(cupboard, goal, from)
  if won.first_where(other => side.member(other) == side.member(pair)) is some(final) {
    prove trip.is_offered(final)
    prove side.regret(cupboard, pair) <= side.regret(cupboard, final)
    prove final == pair or side.wants(cupboard, goal, pair) by {
      has_no_ties(cupboard, pair, final)
    }

    prove not side.other().wants(cupboard, goal, pair)
    prove every last in goal.pairs {
      if side.other().member(last) == side.other().member(pair) {
        side.other().wants(cupboard, from, last) and won.has(last)
      }
    }
  }
}

// Drops those whom nobody displaces, until the rest only displace each other.
spec fn Trip.core(self, group: [Pair]) -> [Pair] {
  opaque

  decreases group.size
  claim every pair in result {
    group.has(pair) and any other in result { @displaces(other, pair) }
  }

  claim if group.all_distinct(pair => pair) { result.all_distinct(pair => pair) }
  claim if @is_closed(group) { result.size > 0 }

  displaced = @displaced(group)
  if displaced.size == group.size { group } else { @core(displaced) }
}

spec fn Trip.is_closed(self, group: [Pair]) -> Bool {
  group.size > 0 and every pair in group {
    any other in group { @displaces(pair, other) }
  }
}

spec fn Trip.displaced(self, group: [Pair]) -> [Pair] {
  opaque

  claim result.size <= group.size and every pair in result { group.has(pair) }
  claim if result.size == group.size {
    every pair in group {
      any other in group { @displaces(other, pair) }
    }
  }

  claim if group.all_distinct(pair => pair) { result.all_distinct(pair => pair) }
  claim if @is_closed(group) { @is_closed(result) }

  prove if @is_closed(group) {
    any other in group { @displaces(group[0], other) }
  }

  group.filter(pair => any other in group { @displaces(other, pair) })
}

proof fn core_takes_a_step(trip: Trip, core: [Pair], next: Arrangement) {
  require trip.is_peaceful(), core.size > 0, core.all_distinct(pair => pair)
  require every pair in core {
    trip.losses().has(pair) and any other in core { trip.displaces(other, pair) }
  }

  require trip.from.becomes(core.map(held => trip.fallback(held)), next)

  claim trip.can_step_to(next)

  joined = core.map(held => trip.fallback(held))
  prove every held in core { trip.is_fallback(trip.fallback(held)) } by {
    has_a_fallback(trip, held)
  }

  prove every pair in joined { trip.is_fallback(pair) }
  prove every held in core {
    trip.from.pairs.has(held)
      and trip.side.is_among(joined, held)
      and trip.side.other().is_among(joined, held)
  }

  counts_members(trip.side.other(), trip.from, core, joined)
  regrouping_leaves_nobody_out(trip.side, trip.from, next, core, joined)
  prove next.pairs.has(joined[0]) and not trip.from.pairs.has(joined[0])
}

// The other side has only gained, so any offer now was an offer before. A fallback is the best one.
proof fn step_is_peaceful(trip: Trip, next: Arrangement) {
  require trip.is_peaceful(), trip.can_step_to(next)

  claim trip.cupboard.is_stable(next)

  Trip { cupboard, side, from, .. } = trip
  prove every pair: Pair { not cupboard.prefer_each_other(next, pair) } by {
    elopes_by_wants(side, cupboard, next, pair)
    elopes_by_wants(side, cupboard, from, pair)
    prove if side.other().wants(cupboard, next, pair) { side.other().wants(cupboard, from, pair) }
    prove if trip.is_offered(pair) and side.wants(cupboard, next, pair) {
      side.wants(cupboard, from, pair)
    }
  }
}

proof fn fallback_is_progress(trip: Trip, next: Arrangement, pair: Pair) {
  require trip.is_peaceful(), trip.is_fallback(pair), next.pairs.has(pair)

  claim ranks_between(trip.cupboard, pair.lid, trip.from, next, trip.goal)

  fallback_is_on_the_way(trip, pair)
  start = trip.cupboard.lid_regret(pair.lid, trip.from.container_of(pair.lid))
  end = trip.cupboard.lid_regret(pair.lid, trip.goal.container_of(pair.lid))
  now = trip.cupboard.lid_regret(pair.lid, pair.container)

  // The lid moves down if the fallback is its own, and up if it's the container's.
  if trip.side is :lids {
    prove start < now <= end by { elopes_by_gain(trip.cupboard, trip.from, next, pair) }
  } else {
    prove start > now >= end
  }
}

proof fn step_is_on_the_way(trip: Trip, next: Arrangement) {
  require trip.is_peaceful(), trip.can_step_to(next)

  claim lies_between(trip.cupboard, trip.from, next, trip.goal)

  prove every pair in next.pairs {
    if not trip.from.pairs.has(pair) {
      ranks_between(trip.cupboard, pair.lid, trip.from, next, trip.goal)
    }
  } by {
    fallback_is_progress(trip, next, pair)
  }
}

spec fn Trip.first_step(self) -> Arrangement {
  opaque

  @from.imagined_after(@core(@losses()).map(held => @fallback(held)))
}

proof fn has_a_first_step(trip: Trip) {
  require trip.is_peaceful(), trip.losses().size > 0

  claim trip.can_step_to(trip.first_step())

  prove every held in trip.losses() {
    any other in trip.losses() { trip.displaces(held, other) }
  } by {
    has_a_fallback(trip, held)
    fallback_is_on_the_way(trip, trip.fallback(held))
  }

  core_takes_a_step(trip, trip.core(trip.losses()), trip.first_step())
}

proof fn circle_leaves_nobody_out(from: Arrangement, circle: [Pair], next: Arrangement) {
  require is_circle(from, circle), from.becomes(circle, next)

  claim keeps_partnered(from, next)
  claim next.pairs.has(circle[0]) and not from.pairs.has(circle[0])

  only_the_circle_moves(from, circle)
  prove every at in 0..circle.size {
    any pair in next.pairs {
      from.pairs.has(Pair { lid: circle[at].lid, container: pair.container })
    }
  } by {
    prove from.lid_of(circle[if at == 0 { circle.size - 1 } else { at - 1 }].container)
      == circle[at].lid
  }
}

// The lids move down if any of them has to, and otherwise the containers do.
spec fn trip_between(cupboard: Cupboard, from: Arrangement, goal: Arrangement) -> Trip {
  side = if Side.lids.losses(cupboard, from, goal).size > 0 { Side.lids } else { Side.containers }
  Trip { cupboard, side, from, goal }
}

proof fn someone_moves_down(cupboard: Cupboard, from: Arrangement, goal: Arrangement, held: Pair) {
  require cupboard.is_stable(from),
    cupboard.is_stable(goal),
    from.pairs.has(held),
    not goal.pairs.has(held)

  claim trip_between(cupboard, from, goal).losses().size > 0

  losers_pair_with_winners(:lids, cupboard, goal, from)
  if goal.container_of(held.lid) is some(container) {
    new = Pair { lid: held.lid, container }
    has_no_ties(cupboard, held, new)
    prove Side.lids.losses(cupboard, from, goal).has(held)
      or Side.lids.losses(cupboard, goal, from).has(new)
  }
}

proof fn one_circle_reaches_a_neighbor(
  cupboard: Cupboard,
  from: Arrangement,
  circle: [Pair],
  neighbor: Arrangement,
) {
  require cupboard.is_stable(from), is_neighbor(cupboard, from, neighbor)
  require is_circle(from, circle), every pair in circle { neighbor.pairs.has(pair) }

  claim from.becomes(circle, neighbor)

  trip = trip_between(cupboard, from, neighbor)
  someone_moves_down(cupboard, from, neighbor, Pair {
    lid: circle[1].lid,
    container: circle[0].container,
  })

  has_a_first_step(trip)
  step_reaches_a_neighbor(trip, trip.first_step())
  next = from.imagined_after(circle)
  circle_leaves_nobody_out(from, circle, next)
  step_reaches_a_neighbor(trip, next)
}

proof fn step_reaches_a_neighbor(trip: Trip, next: Arrangement) {
  require trip.is_peaceful(),
    trip.can_step_to(next),
    is_neighbor(trip.cupboard, trip.from, trip.goal)

  claim every pair: Pair { next.pairs.has(pair) == trip.goal.pairs.has(pair) }

  step_is_peaceful(trip, next)
  step_is_on_the_way(trip, next)
}
