// How two peaceful arrangements compare. Each fact holds for the lids and for the containers, so
// it's stated for a side. `from` and `to` are always peaceful.
part of sides

pub spec fn Side.other(self) -> Side {
  if self is :lids { :containers } else { :lids }
}

// Identifies the pair's member on this side.
pub spec fn Side.member(self, pair: Pair) -> Int {
  if self is :lids { Int(pair.lid) } else { Int(pair.container) }
}

pub spec fn Side.regret(self, cupboard: Cupboard, pair: Pair) -> Int {
  opaque

  claim result >= 0

  match self {
    :lids => cupboard.lid_regret(pair.lid, pair.container)
    :containers => cupboard.container_regret(pair.container, pair.lid)
  }
}

// The pair's member on this side is in one of the pairs.
pub spec fn Side.is_among(self, pairs: [Pair], pair: Pair) -> Bool {
  any held in pairs { @member(held) == @member(pair) }
}

// The pair's member on this side would rather have the pair than what it has.
pub spec fn Side.wants(self, cupboard: Cupboard, present: Arrangement, pair: Pair) -> Bool {
  every held in present.pairs {
    @member(held) != @member(pair) or @regret(cupboard, pair) < @regret(cupboard, held)
  }
}

// The pairs of `from` that this side would be sorry to lose.
pub spec fn Side.losses(self, cupboard: Cupboard, from: Arrangement, to: Arrangement) -> [Pair] {
  opaque

  claim every pair: Pair {
    result.has(pair) == (from.pairs.has(pair) and @wants(cupboard, to, pair))
  }

  claim result.all_distinct(pair => pair)

  from.pairs.keys().filter(pair => @wants(cupboard, to, pair))
}

pub proof fn elopes_by_wants(side: Side, cupboard: Cupboard, present: Arrangement, pair: Pair) {
  claim cupboard.prefer_each_other(present, pair)
    == (cupboard.fits(pair)
      and side.wants(cupboard, present, pair)
      and side.other().wants(cupboard, present, pair))

  elopes_by_regret(cupboard, present, pair)
}

// If one member is sorry to lose a pair, the other has done better, or they would elope.
proof fn partner_gains(
  side: Side,
  cupboard: Cupboard,
  from: Arrangement,
  to: Arrangement,
  lost: Pair,
) {
  require cupboard.is_stable(from), cupboard.is_stable(to)
  require from.pairs.has(lost), side.wants(cupboard, to, lost)

  claim side.other().is_among(side.other().losses(cupboard, to, from), lost)

  elopes_by_wants(side, cupboard, to, lost)
  prove every new in to.pairs {
    if side.other().member(new) == side.other().member(lost) {
      side.other().losses(cupboard, to, from).has(new)
    }
  } by {
    has_no_ties(cupboard, lost, new)
    prove side.other().wants(cupboard, from, new)
  }
}

// So there are as many winners on one side as losers on the other, and they only pair with each
// other.
pub proof fn losers_pair_with_winners(
  side: Side,
  cupboard: Cupboard,
  from: Arrangement,
  to: Arrangement,
) {
  require cupboard.is_stable(from), cupboard.is_stable(to)

  claim every pair in side.losses(cupboard, from, to) {
    side.is_among(side.other().losses(cupboard, to, from), pair)
  }

  lost = side.losses(cupboard, from, to)
  won = side.other().losses(cupboard, to, from)
  prove every pair in lost { side.other().is_among(won, pair) } by {
    partner_gains(side, cupboard, from, to, pair)
  }

  // The same holds on the way back, so neither group is larger than the other.
  prove every pair in won { side.is_among(lost, pair) }

  counts_members(side.other(), from, lost, won)
  counts_members(side, to, won, lost)
}

// The pigeonhole principle, for some pairs of an arrangement.
pub proof fn counts_members(side: Side, whole: Arrangement, pairs: [Pair], others: [Pair]) {
  require pairs.all_distinct(pair => pair)
  require every pair in pairs { whole.pairs.has(pair) and side.is_among(others, pair) }

  claim pairs.size <= others.size
  claim if pairs.size == others.size {
    others.all_distinct(pair => side.member(pair))
      and every pair in others { side.is_among(pairs, pair) }
  }

  pigeonhole(pairs, pair => side.member(pair), others.map(pair => side.member(pair)))
}

pub spec fn keeps_partnered(from: Arrangement, to: Arrangement) -> Bool {
  every held in from.pairs {
    (any pair in to.pairs { pair.lid == held.lid })
      and any pair in to.pairs { pair.container == held.container }
  }
}

// This is the rural hospitals theorem.
pub proof fn same_things_are_single(cupboard: Cupboard, from: Arrangement, to: Arrangement) {
  require cupboard.is_stable(from), cupboard.is_stable(to)

  claim keeps_partnered(from, to)

  losers_pair_with_winners(:lids, cupboard, from, to)
  losers_pair_with_winners(:containers, cupboard, from, to)
  prove every held in from.pairs {
    any pair in to.pairs { pair.lid == held.lid }
  } by {
    cases Side.lids.losses(cupboard, from, to).has(held)
  }

  prove every held in from.pairs {
    any pair in to.pairs { pair.container == held.container }
  } by {
    cases Side.containers.losses(cupboard, from, to).has(held)
  }
}

pub proof fn regrouping_leaves_nobody_out(
  side: Side,
  from: Arrangement,
  next: Arrangement,
  parted: [Pair],
  joined: [Pair],
) {
  require from.becomes(joined, next), every held in parted { from.pairs.has(held) }
  require every held in parted {
    side.is_among(joined, held) and side.other().is_among(joined, held)
  }

  require every pair in joined {
    side.is_among(parted, pair) and side.other().is_among(parted, pair)
  }

  require joined.all_distinct(pair => side.member(pair)),
    joined.all_distinct(pair => side.other().member(pair))

  claim keeps_partnered(from, next) and every pair in joined { next.pairs.has(pair) }

  prove every pair in joined { has_no_rival(pair, joined) }
  prove every pair in joined { next.pairs.has(pair) }
  prove every held in from.pairs { parted.has(held) or has_no_rival(held, joined) }
  prove every held in from.pairs { parted.has(held) or next.pairs.has(held) }
}

// Each member of this side gets the better of its two partners.
spec fn Side.pick(self, cupboard: Cupboard, from: Arrangement, to: Arrangement) -> Arrangement {
  opaque

  claim from.becomes(@losses(cupboard, to, from), result)

  from.imagined_after(@losses(cupboard, to, from))
}

proof fn picks_never_clash(side: Side, cupboard: Cupboard, from: Arrangement, to: Arrangement) {
  require cupboard.is_stable(from), cupboard.is_stable(to)

  claim keeps_partnered(from, side.pick(cupboard, from, to))
  claim every pair in side.losses(cupboard, to, from) {
    side.pick(cupboard, from, to).pairs.has(pair)
  }

  joined = side.losses(cupboard, to, from)
  parted = side.other().losses(cupboard, from, to)
  losers_pair_with_winners(side, cupboard, to, from)
  losers_pair_with_winners(side.other(), cupboard, from, to)
  prove every pair in joined { side.other().is_among(parted, pair) } by {
    partner_gains(side, cupboard, to, from, pair)
  }

  // And whoever is parted has picked another.
  prove every pair in parted { side.is_among(joined, pair) }

  regrouping_leaves_nobody_out(side, from, side.pick(cupboard, from, to), parted, joined)
}

// This is Conway's lattice theorem. Any two who would elope now would have in one of the peaces.
proof fn pick_is_peaceful(side: Side, cupboard: Cupboard, from: Arrangement, to: Arrangement) {
  require cupboard.is_stable(from), cupboard.is_stable(to)

  claim cupboard.is_stable(side.pick(cupboard, from, to))

  picked = side.pick(cupboard, from, to)
  picks_never_clash(side, cupboard, from, to)
  prove every pair in picked.pairs {
    from.pairs.has(pair) or (to.pairs.has(pair) and side.wants(cupboard, from, pair))
  }

  prove every pair: Pair { not cupboard.prefer_each_other(picked, pair) } by {
    prove if side.wants(cupboard, picked, pair) { side.wants(cupboard, from, pair) }
    prove if side.wants(cupboard, picked, pair) { side.wants(cupboard, to, pair) }
    prove if side.other().wants(cupboard, picked, pair) {
      side.other().wants(cupboard, from, pair) or side.other().wants(cupboard, to, pair)
    }

    elopes_by_wants(side, cupboard, picked, pair)
    elopes_by_wants(side, cupboard, from, pair)
    elopes_by_wants(side, cupboard, to, pair)
  }
}

// When the containers pick, each lid gets the worse of its two partners.
spec fn Side.picked_gain(self, gain: Int) -> Int {
  if self is :lids { max(gain, 0) } else { min(gain, 0) }
}

proof fn pick_moves_the_lids(side: Side, cupboard: Cupboard, from: Arrangement, to: Arrangement) {
  require cupboard.is_stable(from), cupboard.is_stable(to)

  claim every lid: Lid {
    cupboard.lid_gain(lid, from, side.pick(cupboard, from, to))
      == side.picked_gain(cupboard.lid_gain(lid, from, to))
  }

  picked = side.pick(cupboard, from, to)
  joined = side.losses(cupboard, to, from)
  picks_never_clash(side, cupboard, from, to)
  prove every pair in picked.pairs { from.pairs.has(pair) or joined.has(pair) }
  prove every lid: Lid {
    cupboard.lid_gain(lid, from, picked) == side.picked_gain(cupboard.lid_gain(lid, from, to))
  } by {
    if to.container_of(lid) is some(container) {
      new = Pair { lid, container }
      interests_are_opposed(cupboard, from, to, new)
      prove picked.container_of(lid)
        == if joined.has(new) { to.container_of(lid) } else { from.container_of(lid) }
    } else {
      same_things_are_single(cupboard, from, to)
      prove from.container_of(lid) is none and picked.container_of(lid) is none
    }
  }
}

proof fn interests_are_opposed(cupboard: Cupboard, from: Arrangement, to: Arrangement, new: Pair) {
  require cupboard.is_stable(from), cupboard.is_stable(to), to.pairs.has(new)

  claim Side.lids.wants(cupboard, from, new) == (cupboard.lid_gain(new.lid, from, to) > 0)
  claim Side.containers.wants(cupboard, from, new) == (cupboard.lid_gain(new.lid, from, to) < 0)

  elopes_by_wants(:lids, cupboard, from, new)
  if from.container_of(new.lid) is some(container) {
    held = Pair { lid: new.lid, container }
    has_no_ties(cupboard, held, new)
    if cupboard.lid_gain(new.lid, from, to) < 0 {
      prove Side.lids.losses(cupboard, from, to).has(held)
      losers_pair_with_winners(:lids, cupboard, from, to)
    }
  }
}

// If a member did better in another peace, picking from the two would improve the total.
proof fn best_in_all_is_best_for_each(
  side: Side,
  cupboard: Cupboard,
  peaces: [Arrangement],
  best: Arrangement,
) {
  require lists_every_peace(cupboard, peaces), cupboard.is_stable(best)
  require every peace in peaces {
    match side {
      :lids => cupboard.total_regret(best) <= cupboard.total_regret(peace)
      :containers => cupboard.total_regret(best) >= cupboard.total_regret(peace)
    }
  }

  claim side.likes_best(cupboard, best)

  prove every other: Arrangement {
    if cupboard.is_stable(other) { side.gains_nothing(cupboard, best, other) }
  } by {
    picked = side.pick(cupboard, best, other)
    pick_is_peaceful(side, cupboard, best, other)
    pick_moves_the_lids(side, cupboard, best, other)
    prove peaces.has(picked)
    if peaces.first_where(peace => peace == picked) is some(listed) {
      equals_stand_alike(cupboard, picked, listed, best)
      if side is :lids {
        gains_lower_the_total(cupboard, best, listed)
      } else {
        gains_lower_the_total(cupboard, listed, best)
        prove every container: Container {
          cupboard.container_gain(container, best, other) <= 0
        } by {
          gain_is_a_loss(cupboard, best, other, container)
        }
      }
    }
  }
}

pub proof fn same_places_same_peace(cupboard: Cupboard, a: Arrangement, b: Arrangement) {
  require cupboard.is_stable(a), cupboard.is_stable(b)
  require every lid: Lid { cupboard.lid_gain(lid, a, b) == 0 }

  claim a == b

  prove every held in a.pairs {
    every new in b.pairs {
      if held.lid == new.lid { held == new }
    }
  } by {
    has_no_ties(cupboard, held, new)
  }

  same_things_are_single(cupboard, a, b)
}

proof fn only_one_peace_is_best(side: Side, cupboard: Cupboard, best: Arrangement) {
  require side.likes_best(cupboard, best)

  claim every other: Arrangement { side.likes_best(cupboard, other) == (other == best) }

  prove every other: Arrangement {
    if other == best { side.likes_best(cupboard, other) }
  } by {
    equals_stand_alike(cupboard, best, other, best)
  }

  prove every other: Arrangement {
    if side.likes_best(cupboard, other) { other == best }
  } by {
    prove every lid: Lid { cupboard.lid_gain(lid, other, best) == 0 } by {
      if cupboard.lid_gain(lid, other, best) < 0 { loss_is_a_gain(cupboard, other, best, lid) }
    }

    same_places_same_peace(cupboard, other, best)
  }
}
