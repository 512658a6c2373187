import ./fixtures { arranged, best_for_containers, best_for_lids, compromise, game_at }
import ./puzzle { Puzzle }

test "the board marks partners and met demands, and names every elopement" {
  expect board(game_at(arranged([(:amber, :soup)]))) == """
    LIDS, and the containers that they fit, favorite first
      amber   leakproof, clear  jam [soup] pie
      bamboo  airtight          soup pie jam
      foil    heatproof         pie jam soup
    CONTAINERS, and the lids that fit them, favorite first
      jam jar   bamboo foil amber
      pie dish  amber bamboo foil
      soup tub  foil [amber] bamboo
    THE COOK DEMANDS
      [x] Keep the soup tub covered by something leakproof.
    ELOPING, since both would be happier
      amber would run off with jam.
      bamboo would steam off with jam or pie.
      foil would rustle off with jam, pie or soup.
    """
}

test "the verdict tells an empty cupboard, a peace and a win apart" {
  expect verdict(game_at(Arrangement())).starts_with("ELOPING: everyone is single")
  expect verdict(game_at(best_for_lids())).starts_with("PEACE")
  expect checklist(game_at(best_for_lids())).starts_with("  [ ] ")
  expect verdict(game_at(compromise())).starts_with("YOU WIN, with no hints!")
}

test "a win compares the moves with par, and they go on counting" {
  var game = game_at(compromise())
  expect score(game) == "That took 1 move: 1 under par."
  game.clear()
  game.clear()
  game.undo()
  expect score(game) == "That took 2 moves: par."
  game.propose(:lids)
  game.take_circle(1)
  expect verdict(game).ends_with("served.\nThat took 4 moves: 2 over par.")
}

test "a circle says who takes what from whom, and which side gains" {
  var game = game_at(best_for_containers())
  game.ask_for_hint()
  expect hint_text(game) == """
    HINT: a circle of exchanges (circle 1)
      amber   takes the soup tub  from foil
      foil    takes the jam jar   from bamboo
      bamboo  takes the pie dish  from amber
      meets: Keep the soup tub covered by something leakproof.
    The lids move up, the containers make do, and still nobody elopes.
    Type "follow", or "swap amber foil bamboo".
    """
  game.follow_hint()
  expect verdict(game).starts_with("YOU WIN, with 1 hint!")
}

test "the list gives what each circle would newly meet or break, in the cook's order" {
  demands: List<Demand> = [
    :apart(Pair { lid: :amber, container: :soup }),
    :pampered_lid(:amber, 2),
    :pampered_lid(:foil, 1),
  ]
  var game = Game(Puzzle.of(fixtures.love_triangle(), demands) else panic("the lids' best wins"))
  game.put(compromise().pairs.keys())
  expect circle_list(game) == """
    CIRCLES that keep the peace
      1. The lids move up:
         amber to jam, foil to pie, bamboo to soup
         meets: Keep the amber lid off the soup tub.
         meets: Give the foil lid its first choice.
      2. The containers move up:
         amber to pie, bamboo to jam, foil to soup
         meets: Keep the amber lid off the soup tub.
         breaks: Give the amber lid one of its top 2.
    Take one by its number, as in "circle 1".
    """
  game.take_circle(2)
  expect effects(game, game.circles()[0]) == [
    "breaks: Keep the amber lid off the soup tub.",
    "meets: Give the amber lid one of its top 2.",
  ]
}

test "no list passes 80 columns, even in the rare cupboard that has a wider circle" {
  puzzle = Puzzle.deal(:grandmother, 2152)
  widths = puzzle.peaces.flat_map(peace => {
    var game = Game(puzzle)
    game.put(peace.pairs.keys())
    circle_list(game).lines().map(line => Int(line.size))
  })

  expect widths.all(width => width <= 80)
}

test "a line may fill 80 columns, counting its indent and any comma at its end" {
  long = "x".repeat(74)
  expect wrapped_list("  ", [long, "ab"]) == ["  {long}, ab"]
  expect wrapped_list("  ", [long, "abc"]) == ["  {long},", "  abc"]
  expect wrapped_list("  ", [long, "a", "b"]) == ["  {long}, a,", "  b"]
  expect wrapped_list("  ", [long, "ab", "c"]) == ["  {long},", "  ab, c"]
  expect wrapped_list("  ", [long, long, "a", "b"]) == ["  {long},", "  {long}, a,", "  b"]
}

expect demand_text(:apart(Pair { lid: :cork, container: :jam }))
  == "Keep the cork lid off the jam jar. Last time it took pliers."

expect demand_text(:pampered_lid(:glass, 1))
  == "Give the glass lid its first choice. It was a wedding present."

expect demand_text(:pampered_container(:rice, 3))
  == "Give the rice pan one of its top 3. It's been burned before."
