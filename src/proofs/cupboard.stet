// Lemmas that restate preferences as numbers.
part of cupboard

proof fn counts_fewer<T: Exact>(items: [T], narrow: fn(T) -> Bool, wide: fn(T) -> Bool) {
  require every item in items { not narrow(item) or wide(item) }

  claim items.count(narrow) <= items.count(wide)
  claim if any item in items { wide(item) and not narrow(item) } {
    items.count(narrow) < items.count(wide)
  }

  if items.size > 0 { counts_fewer(items[..items.size - 1], narrow, wide) }
}

spec fn place_of<T: Exact>(ranking: [T], choice: T) -> Int {
  ranking.find_where(other => other == choice) else ranking.size
}

proof fn ranks_by_regret<T: Exact>(ranking: [T], a: T, b: T) {
  claim ranks_above(ranking, a, b) == (regret(ranking, a) < regret(ranking, b))
  claim if ranking.has(a) and regret(ranking, a) == regret(ranking, b) { a == b }

  if place_of(ranking, a) < place_of(ranking, b) {
    counts_fewer(
      ranking,
      choice => ranks_above(ranking, choice, a),
      choice => ranks_above(ranking, choice, b),
    )
  }
}

// A new pair that fits changes the lot of both partners, and they would elope if both gain.
pub proof fn elopes_by_gain(cupboard: Cupboard, from: Arrangement, to: Arrangement, pair: Pair) {
  require cupboard.fits(pair), to.pairs.has(pair), not from.pairs.has(pair)

  claim cupboard.lid_gain(pair.lid, from, to) != 0
  claim cupboard.container_gain(pair.container, from, to) != 0
  claim cupboard.prefer_each_other(from, pair)
    == (cupboard.lid_gain(pair.lid, from, to) > 0
      and cupboard.container_gain(pair.container, from, to) > 0)

  if cupboard.lids.get(pair.lid) is some(ranking) and from.container_of(pair.lid) is some(partner) {
    ranks_by_regret(ranking, pair.container, partner)
  }

  if cupboard.containers.get(pair.container) is some(ranking)
      and from.lid_of(pair.container) is some(partner) {
    ranks_by_regret(ranking, pair.lid, partner)
  }
}

// From one peace to another, a lid's loss is its old container's gain.
pub proof fn loss_is_a_gain(cupboard: Cupboard, from: Arrangement, to: Arrangement, lid: Lid) {
  require cupboard.is_stable(from), cupboard.is_stable(to), cupboard.lid_gain(lid, from, to) < 0

  claim from.container_of(lid) is some(container)
    and cupboard.container_gain(container, from, to) > 0

  if from.container_of(lid) is some(container) {
    elopes_by_gain(cupboard, to, from, Pair { lid, container })
  }
}

// And a container's gain is its new lid's loss.
pub proof fn gain_is_a_loss(
  cupboard: Cupboard,
  from: Arrangement,
  to: Arrangement,
  container: Container,
) {
  require cupboard.is_stable(from), cupboard.is_stable(to)

  claim if cupboard.container_gain(container, from, to) > 0 {
    to.lid_of(container) is some(lid) and cupboard.lid_gain(lid, from, to) < 0
  }

  if to.lid_of(container) is some(lid) and not from.pairs.has(Pair { lid, container }) {
    elopes_by_gain(cupboard, from, to, Pair { lid, container })
  }
}

pub spec fn Cupboard.total_regret(self, arrangement: Arrangement) -> Int {
  @lids.entry_list().sum(entry => @lid_regret(entry.key, arrangement.container_of(entry.key)))
}

pub proof fn gains_lower_the_total(cupboard: Cupboard, from: Arrangement, to: Arrangement) {
  require every lid: Lid { cupboard.lid_gain(lid, from, to) >= 0 }

  claim every lid: Lid {
    cupboard.lid_gain(lid, from, to) == 0 or cupboard.total_regret(to) < cupboard.total_regret(from)
  }
}

pub proof fn totals_show_who_gains(cupboard: Cupboard, from: Arrangement, to: Arrangement) {
  require cupboard.is_stable(from), cupboard.is_stable(to)

  claim if cupboard.regrets(to).sum() < cupboard.regrets(from).sum() {
    any lid: Lid { cupboard.lid_gain(lid, from, to) > 0 }
  }

  claim if cupboard.regrets(to).sum() > cupboard.regrets(from).sum() {
    any container: Container { cupboard.container_gain(container, from, to) > 0 }
  }

  if cupboard.lids.entry_list().first_where(entry => cupboard.lid_gain(entry.key, from, to) < 0)
      is some(loser) {
    loss_is_a_gain(cupboard, from, to, loser.key)
  }
}

// The order in which the pairs were joined makes no difference.
pub proof fn equals_stand_alike(
  cupboard: Cupboard,
  a: Arrangement,
  b: Arrangement,
  other: Arrangement,
) {
  require every pair: Pair { a.pairs.has(pair) == b.pairs.has(pair) }

  claim every lid: Lid { a.container_of(lid) == b.container_of(lid) }
  claim every container: Container { a.lid_of(container) == b.lid_of(container) }
  claim cupboard.gap(a, other) == cupboard.gap(b, other)
  claim cupboard.gap(other, a) == cupboard.gap(other, b)
  claim if cupboard.is_stable(a) { cupboard.is_stable(b) }
}

pub proof fn has_no_ties(cupboard: Cupboard, pair: Pair, other: Pair) {
  require cupboard.fits(pair)

  claim other.container == pair.container
    or cupboard.lid_regret(pair.lid, other.container)
      != cupboard.lid_regret(pair.lid, pair.container)
  claim other.lid == pair.lid
    or cupboard.container_regret(pair.container, other.lid)
      != cupboard.container_regret(pair.container, pair.lid)

  if cupboard.lids.get(pair.lid) is some(ranking) {
    ranks_by_regret(ranking, pair.container, other.container)
  }

  if cupboard.containers.get(pair.container) is some(ranking) {
    ranks_by_regret(ranking, pair.lid, other.lid)
  }
}

pub proof fn elopes_by_regret(cupboard: Cupboard, present: Arrangement, pair: Pair) {
  claim cupboard.prefer_each_other(present, pair)
    == (cupboard.fits(pair) and every held in present.pairs {
      (held.lid != pair.lid
          or cupboard.lid_regret(pair.lid, pair.container)
            < cupboard.lid_regret(held.lid, held.container))
        and (held.container != pair.container
          or cupboard.container_regret(pair.container, pair.lid)
            < cupboard.container_regret(held.container, held.lid))
    })

  if cupboard.lids.get(pair.lid) is some(containers)
      and cupboard.containers.get(pair.container) is some(lids) {
    prove every held in present.pairs {
      ranks_above(containers, pair.container, held.container)
          == (regret(containers, pair.container) < regret(containers, held.container))
        and ranks_above(lids, pair.lid, held.lid)
          == (regret(lids, pair.lid) < regret(lids, held.lid))
    } by {
      ranks_by_regret(containers, pair.container, held.container)
      ranks_by_regret(lids, pair.lid, held.lid)
    }
  }
}
