// The two sides of a cupboard, whose interests are opposed.
part proofs/sides

import ./arrangement { Arrangement, has_no_rival }
import ./cupboard {
  Cupboard, elopes_by_regret, equals_stand_alike, gain_is_a_loss, gains_lower_the_total,
  has_no_ties, loss_is_a_gain,
}
import ./kitchenware { Container, Lid, Pair }
import ./search { lists_every_peace }

pub type Side = lids | containers

spec fn Side.gains_nothing(self, cupboard: Cupboard, from: Arrangement, to: Arrangement) -> Bool {
  match self {
    :lids => every lid: Lid { cupboard.lid_gain(lid, from, to) <= 0 }
    :containers => every container: Container { cupboard.container_gain(container, from, to) <= 0 }
  }
}

// It's a peace, and nothing on this side has a better partner in any other.
pub spec fn Side.likes_best(self, cupboard: Cupboard, best: Arrangement) -> Bool {
  cupboard.is_stable(best) and every other: Arrangement {
    not cupboard.is_stable(other) or @gains_nothing(cupboard, best, other)
  }
}

// The peace that's best for the containers is the one that's worst for the lids.
pub fn Side.best_peace(self, cupboard: Cupboard, peaces: [Arrangement]) -> Arrangement {
  proved require lists_every_peace(cupboard, peaces), peaces.size > 0
  claim every peace: Arrangement { @likes_best(cupboard, peace) == (peace == result) }
  claim @likes_best(cupboard, result)

  found = match self {
    :lids => peaces.min_by(peace => cupboard.regrets(peace).sum())
    :containers => peaces.max_by(peace => cupboard.regrets(peace).sum())
  }

  best = found else panic("a puzzle has a peaceful arrangement")
  proof best_in_all_is_best_for_each(self, cupboard, peaces, best)
  proof only_one_peace_is_best(self, cupboard, best)
  best
}
