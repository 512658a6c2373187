// Helpers that several modules' tests share.
import random
import ./arrangement { Arrangement }
import ./cupboard { Cupboard }
import ./game { Game }
import ./kitchenware { Container, Lid, Pair }
import ./puzzle { Puzzle }

pub fn pairs(couples: [(Lid, Container)]) -> List<Pair> {
  couples.map(((lid, container)) => Pair { lid, container })
}

pub fn arranged(couples: [(Lid, Container)]) -> Arrangement { Arrangement.of(pairs(couples)) }

// Each lid's favorite likes it least, so there are just three peaceful arrangements, given below.
pub fn love_triangle() -> Cupboard {
  var cupboard = Cupboard { lids: Map(), containers: Map() }
  cupboard.lids[:amber] = [:jam, :soup, :pie]
  cupboard.lids[:bamboo] = [:soup, :pie, :jam]
  cupboard.lids[:foil] = [:pie, :jam, :soup]
  cupboard.containers[:jam] = [:bamboo, :foil, :amber]
  cupboard.containers[:pie] = [:amber, :bamboo, :foil]
  cupboard.containers[:soup] = [:foil, :amber, :bamboo]
  cupboard
}

pub fn best_for_lids() -> Arrangement {
  arranged([(:amber, :jam), (:bamboo, :soup), (:foil, :pie)])
}

pub fn compromise() -> Arrangement { arranged([(:amber, :soup), (:bamboo, :pie), (:foil, :jam)]) }

pub fn best_for_containers() -> Arrangement {
  arranged([(:amber, :pie), (:bamboo, :jam), (:foil, :soup)])
}

// Three lids share two containers. The foil lid is left over, and doesn't fit the jam jar.
pub fn spare_lid() -> Cupboard {
  var cupboard = Cupboard { lids: Map(), containers: Map() }
  cupboard.lids[:amber] = [:soup, :jam]
  cupboard.lids[:bamboo] = [:soup, :jam]
  cupboard.lids[:foil] = [:soup]
  cupboard.containers[:jam] = [:amber, :bamboo]
  cupboard.containers[:soup] = [:amber, :foil, :bamboo]
  cupboard
}

pub type Pick = Int where 0 <= it <= 3

// Makes a cupboard of four lids and four containers, with random rankings. They all fit each other,
// apart from the misfits.
pub fn random_cupboard(seed: Int, misfits: [(Pick, Pick)]) -> Cupboard {
  var rng = random.new(seed), cupboard = Cupboard { lids: Map(), containers: Map() }
  for lid in 0..4 {
    for container in 0..4 {
      edit containers = cupboard.lids.get_or_insert(Lid.all[lid], [])
      edit lids = cupboard.containers.get_or_insert(Container.all[container], [])
      if misfits.has((lid, container)) { continue }
      containers.insert(rng.between(0, containers.size), Container.all[container])
      lids.insert(rng.between(0, lids.size), Lid.all[lid])
    }
  }

  cupboard
}

// The love triangle, with a demand that only the compromise meets.
pub fn soup_puzzle() -> Puzzle {
  Puzzle.of(love_triangle(), [:covered(:soup, :leakproof)]) else panic("the compromise wins")
}

// A game of the soup puzzle, in which one move has made this arrangement.
pub fn game_at(arrangement: Arrangement) -> Game {
  var game = Game(soup_puzzle())
  game.put(arrangement.pairs.keys())
  game
}

pub fn fitting_pairs(cupboard: Cupboard) -> List<Pair> {
  kitchenware.all_pairs().filter(pair => cupboard.fits(pair))
}

// A partner's place in a ranking, from 0. Being single comes last. The slow models use this in
// place of the game's own `regret_of`, which they check.
pub fn place<T: Equal + Copy>(ranking: [T], partner: T?) -> Int {
  ranking.find_where(choice => partner == choice) else ranking.size
}

pub fn lid_place(cupboard: Cupboard, lid: Lid, arrangement: Arrangement) -> Int {
  ranking = cupboard.lids.get(lid) else panic("the lid is in the cupboard")
  place(ranking, arrangement.container_of(lid))
}
