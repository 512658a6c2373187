import ./fixtures { arranged, best_for_lids, compromise, game_at, pairs, soup_puzzle, spare_lid }

test "one bad pair refuses the whole move" {
  var game = Game(Puzzle.of(spare_lid(), []) else panic("there are no demands"))
  expect game.put(pairs([(:amber, :soup), (:foil, :jam)])) fails :misfit(Pair {
    lid: :foil,
    container: :jam,
  })

  expect game.put(pairs([(:iron, :soup)])) fails :no_such_lid(:iron)
  expect game.put(pairs([(:amber, :tea)])) fails :no_such_container(:tea)
  expect game.present == Arrangement() and game.past.is_empty()
}

test "a swap is one move, and can win" {
  var game = game_at(best_for_lids())
  game.swap([:amber, :bamboo, :foil])
  expect game.present == compromise() and game.is_won()
  game.undo()
  expect game.present == best_for_lids() and not game.is_won()
}

test "a swap takes different lids, each on a container" {
  var game = game_at(best_for_lids())
  game.lift(:foil)
  expect game.swap([:amber, :foil]) fails :loose_lid(:foil)
  expect game.swap([:amber, :iron]) fails :no_such_lid(:iron)
  expect game.swap([:amber, :bamboo, :amber]) fails :repeated_lid(:amber)
  expect game.present == arranged([(:amber, :jam), (:bamboo, :soup)])
}

test "undo goes back to the start, and skips moves that changed nothing" {
  var game = game_at(best_for_lids())
  game.put(pairs([(:amber, :jam)]))
  game.clear()
  expect game.present == Arrangement()
  game.undo()
  expect game.present == best_for_lids()
  game.undo()
  expect game.undo() fails :nothing_to_undo
}

test "a proposal is one move from any arrangement, or none if it changes nothing" {
  var game = game_at(best_for_lids())
  game.ask_for_hint()
  game.propose(:lids)
  expect game.past.size == 1 and game.hint is not none
  game.lift(:foil)
  game.propose(:containers)
  expect game.present == fixtures.best_for_containers() and game.hints_taken == 1
  game.undo()
  expect game.present == arranged([(:amber, :jam), (:bamboo, :soup)])
}

test "a circle is one move, even after a win" {
  var game = game_at(best_for_lids())
  game.take_circle(1)
  expect game.is_won() and game.hints_taken == 0
  game.take_circle(2)
  expect game.present == fixtures.best_for_containers()
  game.undo()
  expect game.present == compromise()
}

test "a hint counts once, and can be followed" {
  var game = game_at(best_for_lids())
  game.ask_for_hint()
  game.ask_for_hint()
  game.follow_hint()
  game.ask_for_hint()
  expect game.is_won() and game.hints_taken == 1
}

test "a hint can't be followed once the lids have moved" {
  var game = game_at(best_for_lids())
  game.ask_for_hint()
  if each(true, false) { game.lift(:amber) } else { game.undo() }
  expect game.follow_hint() fails :no_hint_to_follow
}

test "each new hint counts, and undo doesn't give one back" {
  var game = Game(soup_puzzle())
  game.ask_for_hint()
  game.follow_hint()
  game.ask_for_hint()
  game.undo()
  expect game.hints_taken == 2
  game.ask_for_hint()
  expect game.hints_taken == 3
}

test "no move takes a taped lid off its container, until it's peeled" {
  var game = game_at(best_for_lids())
  game.ask_for_hint()
  game.tape(:foil)
  game.tape(:bamboo)
  expect game.put(pairs([(:foil, :jam)])) fails :taped_lid(:foil)
  expect game.put(pairs([(:amber, :pie)])) fails :taped_lid(:foil)
  expect game.lift(:foil) fails :taped_lid(:foil)
  expect game.swap([:foil, :bamboo]) fails :taped_lid(:bamboo)
  expect game.propose(:containers) fails :taped_lid(:bamboo)
  expect game.take_circle(1) fails :taped_lid(:bamboo)
  expect game.follow_hint() fails :taped_lid(:bamboo)
  expect game.undo() fails :taped_lid(:bamboo)
  expect game.present == best_for_lids() and game.past.size == 1 and game.moves_made == 1

  game.peel(:bamboo)
  game.peel(:foil)
  game.follow_hint()
  expect game.is_won() and game.past.size == 2 and game.moves_made == 2
}

test "clear leaves the taped lids, and undo leaves the tape" {
  var game = game_at(best_for_lids())
  game.tape(:amber)
  game.tape(:foil)
  game.clear()
  expect game.present == arranged([(:amber, :jam), (:foil, :pie)])
  game.peel(:amber)
  game.undo()
  expect game.present == best_for_lids() and game.taped == arranged([(:foil, :pie)])
}

test "the other refusals come before the tape's" {
  var game = game_at(best_for_lids())
  game.tape(:amber)
  expect game.take_circle(2) fails :no_such_circle
  expect game.swap([:amber, :bamboo, :amber]) fails :repeated_lid(:amber)
  expect game.put(pairs([(:amber, :soup), (:foil, :tea)])) fails :no_such_container(:tea)
  game.lift(:foil)
  expect game.swap([:amber, :foil]) fails :loose_lid(:foil)
  expect game.take_circle(1) fails :no_peace
}

test "hints peel just the tape that's in their way, and that's all one hint" {
  var game = Game(soup_puzzle())
  game.put(pairs([(:amber, :pie), (:foil, :soup)]))
  game.tape(:foil)
  game.tape(:amber)
  game.ask_for_hint()
  game.follow_hint()
  expect game.present == fixtures.best_for_containers() and game.taped.pairs.size == 2

  for lid in [Lid.amber, Lid.foil] {
    game.ask_for_hint()
    expect game.hint?.lid_to_peel == lid and game.is_taped(lid)
    game.follow_hint()
    expect game.present == fixtures.best_for_containers() and not game.is_taped(lid)
    expect game.follow_hint() fails :no_hint_to_follow
  }

  game.ask_for_hint()
  game.follow_hint()
  expect game.is_won() and game.hints_taken == 2 and game.moves_made == 3
}
