// Helpers that several modules' tests share.
import ./arrangement { Arrangement }
import ./kitchenware { Container, Lid, Pair }

pub fn pairs(couples: [(Lid, Container)]) -> List<Pair> {
  couples.map(((lid, container)) => Pair { lid, container })
}

pub fn arranged(couples: [(Lid, Container)]) -> Arrangement { Arrangement.of(pairs(couples)) }
