// How two peaceful arrangements compare. Each fact holds for the lids and for the containers, so
// it's stated for a side. `from` and `to` are always peaceful.
part of sides

pub spec fn Side.other(self) -> Side {
  if self is :lids { :containers } else { :lids }
}

// Identifies the pair's member on this side.
pub spec fn Side.member(self, pair: Pair) -> Int {
  if self is :lids { Int(pair.lid) } else { Int(pair.container) }
}

pub spec fn Side.regret(self, cupboard: Cupboard, pair: Pair) -> Int {
  opaque

  claim result >= 0

  match self {
    :lids => cupboard.lid_regret(pair.lid, pair.container)
    :containers => cupboard.container_regret(pair.container, pair.lid)
  }
}

// The pair's member on this side is in one of the pairs.
pub spec fn Side.is_among(self, pairs: [Pair], pair: Pair) -> Bool {
  any held in pairs { @member(held) == @member(pair) }
}

// The pair's member on this side would rather have the pair than what it has.
pub spec fn Side.wants(self, cupboard: Cupboard, present: Arrangement, pair: Pair) -> Bool {
  every held in present.pairs {
    @member(held) != @member(pair) or @regret(cupboard, pair) < @regret(cupboard, held)
  }
}

// The pairs of `from` that this side would be sorry to lose.
pub spec fn Side.losses(self, cupboard: Cupboard, from: Arrangement, to: Arrangement) -> [Pair] {
  opaque

  claim every pair: Pair {
    result.has(pair) == (from.pairs.has(pair) and @wants(cupboard, to, pair))
  }

  claim result.all_distinct(pair => pair)

  from.pairs.keys().filter(pair => @wants(cupboard, to, pair))
}

pub proof fn elopes_by_wants(side: Side, cupboard: Cupboard, present: Arrangement, pair: Pair) {
  claim cupboard.prefer_each_other(present, pair)
    == (cupboard.fits(pair)
      and side.wants(cupboard, present, pair)
      and side.other().wants(cupboard, present, pair))

  elopes_by_regret(cupboard, present, pair)
}

// If one member is sorry to lose a pair, the other has done better, or they would elope.
proof fn partner_gains(
  side: Side,
  cupboard: Cupboard,
  from: Arrangement,
  to: Arrangement,
  lost: Pair,
) {
  require cupboard.is_stable(from), cupboard.is_stable(to)
  require from.pairs.has(lost), side.wants(cupboard, to, lost)

  claim side.other().is_among(side.other().losses(cupboard, to, from), lost)

  elopes_by_wants(side, cupboard, to, lost)
  prove every new in to.pairs {
    if side.other().member(new) == side.other().member(lost) {
      side.other().losses(cupboard, to, from).has(new)
    }
  } by {
    has_no_ties(cupboard, lost, new)
    prove side.other().wants(cupboard, from, new)
  }
}

// So there are as many winners on one side as losers on the other, and they only pair with each
// other.
pub proof fn losers_pair_with_winners(
  side: Side,
  cupboard: Cupboard,
  from: Arrangement,
  to: Arrangement,
) {
  require cupboard.is_stable(from), cupboard.is_stable(to)

  claim every pair in side.losses(cupboard, from, to) {
    side.is_among(side.other().losses(cupboard, to, from), pair)
  }

  lost = side.losses(cupboard, from, to)
  won = side.other().losses(cupboard, to, from)
  prove every pair in lost { side.other().is_among(won, pair) } by {
    partner_gains(side, cupboard, from, to, pair)
  }

  // The same holds on the way back, so neither group is larger than the other.
  prove every pair in won { side.is_among(lost, pair) } by {
    partner_gains(side.other(), cupboard, to, from, pair)
  }

  counts_members(side.other(), from, lost, won)
  counts_members(side, to, won, lost)
}

// The pigeonhole principle, for some pairs of an arrangement.
pub proof fn counts_members(side: Side, whole: Arrangement, pairs: [Pair], others: [Pair]) {
  require pairs.all_distinct(pair => pair)
  require every pair in pairs { whole.pairs.has(pair) and side.is_among(others, pair) }

  claim pairs.size <= others.size
  claim if pairs.size == others.size {
    others.all_distinct(pair => side.member(pair))
      and every pair in others { side.is_among(pairs, pair) }
  }

  pigeonhole(pairs, pair => side.member(pair), others.map(pair => side.member(pair)))
}

pub spec fn keeps_partnered(from: Arrangement, to: Arrangement) -> Bool {
  every held in from.pairs {
    (any pair in to.pairs { pair.lid == held.lid })
      and any pair in to.pairs { pair.container == held.container }
  }
}

// This is the rural hospitals theorem.
pub proof fn same_things_are_single(cupboard: Cupboard, from: Arrangement, to: Arrangement) {
  require cupboard.is_stable(from), cupboard.is_stable(to)

  claim keeps_partnered(from, to)

  losers_pair_with_winners(:lids, cupboard, from, to)
  losers_pair_with_winners(:containers, cupboard, from, to)
  prove every held in from.pairs {
    any pair in to.pairs { pair.lid == held.lid }
  } by {
    cases Side.lids.losses(cupboard, from, to).has(held)
  }

  prove every held in from.pairs {
    any pair in to.pairs { pair.container == held.container }
  } by {
    cases Side.containers.losses(cupboard, from, to).has(held)
  }
}
