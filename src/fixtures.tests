// Helpers that several modules' tests share.
import ./arrangement { Arrangement }
import ./cupboard { Cupboard }
import ./kitchenware { Container, Lid, Pair }

pub fn pairs(couples: [(Lid, Container)]) -> List<Pair> {
  couples.map(((lid, container)) => Pair { lid, container })
}

pub fn arranged(couples: [(Lid, Container)]) -> Arrangement { Arrangement.of(pairs(couples)) }

// Each lid's favorite likes it least, so there are just three peaceful arrangements, given below.
pub fn love_triangle() -> Cupboard {
  var cupboard = Cupboard { lids: Map(), containers: Map() }
  cupboard.lids[:amber] = [:jam, :soup, :pie]
  cupboard.lids[:bamboo] = [:soup, :pie, :jam]
  cupboard.lids[:foil] = [:pie, :jam, :soup]
  cupboard.containers[:jam] = [:bamboo, :foil, :amber]
  cupboard.containers[:pie] = [:amber, :bamboo, :foil]
  cupboard.containers[:soup] = [:foil, :amber, :bamboo]
  cupboard
}

pub fn best_for_lids() -> Arrangement {
  arranged([(:amber, :jam), (:bamboo, :soup), (:foil, :pie)])
}

pub fn compromise() -> Arrangement { arranged([(:amber, :soup), (:bamboo, :pie), (:foil, :jam)]) }

pub fn best_for_containers() -> Arrangement {
  arranged([(:amber, :pie), (:bamboo, :jam), (:foil, :soup)])
}

// Three lids share two containers. The foil lid is left over, and doesn't fit the jam jar.
pub fn spare_lid() -> Cupboard {
  var cupboard = Cupboard { lids: Map(), containers: Map() }
  cupboard.lids[:amber] = [:soup, :jam]
  cupboard.lids[:bamboo] = [:soup, :jam]
  cupboard.lids[:foil] = [:soup]
  cupboard.containers[:jam] = [:amber, :bamboo]
  cupboard.containers[:soup] = [:amber, :foil, :bamboo]
  cupboard
}
