test "next goes up a level until the last, and new stays or jumps" {
  var session = Session(:potluck, 10)
  expect session.answer("next") == Session(:grandmother, 11).screen()
  expect session.answer("next") == Session(:grandmother, 12).screen()
  expect session.answer("new 2") == Session(:newlyweds, 13).screen()
  expect session.answer("new") == Session(:newlyweds, 14).screen()
}

test "there's a cupboard after the largest seed" {
  var session = Session(:student, Int.max_value())
  expect session.answer("new") == Session(:student, Int.min_value()).screen()
}

// A seed that was passed to a friend has to mean the same in a later version.
test "level 1, seed 1 is the game in README.md" {
  var session = Session(:student, 1)
  expect session.answer("b r, e s, i l") == """
    == Level 1: The Student Shelf (seed 1) ==
    LIDS, and the containers that they fit, favorite first
      bamboo   airtight              soup lunch [rice]
      elastic  airtight, clear       rice [soup] lunch
      iron     leakproof, heatproof  [lunch] rice soup
    CONTAINERS, and the lids that fit them, favorite first
      lunch box  elastic bamboo [iron]
      rice pan   [bamboo] iron elastic
      soup tub   iron [elastic] bamboo
    THE COOK DEMANDS
      [ ] Keep the rice pan covered by something heatproof.
    ELOPING, since both would be happier
      bamboo would steam off with lunch.
    """
  expect session.answer("b s, e r").contains("PEACE")
  expect session.answer("hint").ends_with(`"swap bamboo iron elastic".`)
}

test "a sentence with a command's word in it doesn't wipe the game" {
  var session = Session(:student, 1)
  screen = session.answer("b s, e r")
  answer = session.answer(each("put the clear lid on the jar", "put the next lid on", "new lid"))
  expect session.answer("look") == screen and answer.lines().size == 1
}
