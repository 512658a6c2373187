import ./fixtures { arranged, best_for_containers, best_for_lids, compromise, soup_puzzle }

fn game_at(arrangement: Arrangement) -> Game {
  var game = Game(soup_puzzle())
  game.put(arrangement.pairs.keys())
  game
}

test "the board marks partners and met demands, and names every elopement" {
  expect board(game_at(arranged([(:amber, :soup)]))) == """
    LIDS, and the containers that they fit, favorite first
      amber   leakproof, clear  jam [soup] pie
      bamboo  airtight          soup pie jam
      foil    heatproof         pie jam soup
    CONTAINERS, and the lids that fit them, favorite first
      jam jar   bamboo foil amber
      pie dish  amber bamboo foil
      soup tub  foil [amber] bamboo
    THE COOK DEMANDS
      [x] Keep the soup tub covered by something leakproof.
    ELOPING, since both would be happier
      amber would run off with jam.
      bamboo would steam off with jam or pie.
      foil would rustle off with jam, pie or soup.
    """
}

test "the verdict tells an empty cupboard, a peace and a win apart" {
  expect verdict(game_at(Arrangement())).starts_with("ELOPING: everyone is single")
  expect verdict(game_at(best_for_lids())).starts_with("PEACE")
  expect checklist(game_at(best_for_lids())).starts_with("  [ ] ")
  expect verdict(game_at(compromise())).starts_with("YOU WIN, with no hints!")
}

test "a circle says who takes what from whom, and which side gains" {
  var game = game_at(best_for_containers())
  game.ask_for_hint()
  expect hint_text(game) == """
    HINT: a circle of exchanges
      amber   takes the soup tub  from foil
      foil    takes the jam jar   from bamboo
      bamboo  takes the pie dish  from amber
    The lids move up, the containers make do, and still nobody elopes.
    Type "follow", or "swap amber foil bamboo".
    """
  game.follow_hint()
  expect verdict(game).starts_with("YOU WIN, with 1 hint!")
}

expect demand_text(:apart(Pair { lid: :cork, container: :jam }))
  == "Keep the cork lid off the jam jar. Last time it took pliers."

expect demand_text(:pampered_lid(:glass, 1))
  == "Give the glass lid its first choice. It was a wedding present."

expect demand_text(:pampered_container(:rice, 3))
  == "Give the rice pan one of its top 3. It's been burned before."
