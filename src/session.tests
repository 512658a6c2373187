test "next goes up a level until the last, and new stays or jumps" {
  var session = Session(:potluck, 10)
  expect session.answer("next") == Session(:grandmother, 11).screen()
  expect session.answer("next") == Session(:grandmother, 12).screen()
  expect session.answer("new 2") == Session(:newlyweds, 13).screen()
  expect session.answer("new") == Session(:newlyweds, 14).screen()
}

test "a deal skips only a repeat of the puzzle that's being left" {
  // Of the seeds that the game picks for itself, these are repeated by the next.
  for seed in [11064, 20460, 27609, 31353, 63465, 74750, 91533, 94208, 98157] {
    for (line, level, steps) in [
      ("new", Level.student, 2),
      ("new 1", Level.student, 2),
      ("next", Level.newlyweds, 1),
    ] {
      var session = Session(:student, seed)
      expect session.answer(line) == Session(level, seed + steps).screen()
    }
  }

  // Here the demand is all that differs.
  var session = Session(:student, 49762)
  expect session.game.puzzle.cupboard == Puzzle.deal(:student, 49763).cupboard
  expect session.answer("new") == Session(:student, 49763).screen()
}

test "there's a cupboard after the largest seed" {
  var session = Session(:student, Int.max_value())
  expect session.answer("new") == Session(:student, Int.min_value()).screen()
}

// A seed that was passed to a friend has to mean the same in a later version.
test "level 1, seed 1 is the game in README.md" {
  var session = Session(:student, 1)
  expect session.answer("b r, e s, i l") == """
    == Level 1: The Student Shelf (seed 1) == moves 1, par 2
    LIDS, and the containers that they fit, favorite first
      bamboo   airtight              soup lunch [rice]
      elastic  airtight, clear       rice [soup] lunch
      iron     leakproof, heatproof  [lunch] rice soup
    CONTAINERS, and the lids that fit them, favorite first
      lunch box  elastic bamboo [iron]
      rice pan   [bamboo] iron elastic
      soup tub   iron [elastic] bamboo
    THE COOK DEMANDS
      [ ] Keep the rice pan covered by something heatproof.
    ELOPING, since both would be happier
      bamboo would steam off with lunch.
    """
  expect session.answer("b s, e r").contains("PEACE")
  expect session.answer("hint").ends_with(`"swap bamboo iron elastic".`)
}

test "a sentence with a command's word in it doesn't wipe the game" {
  var session = Session(:student, 1)
  screen = session.answer("b s, e r")
  answer = session.answer(each("put the clear lid on the jar", "put the next lid on", "new lid"))
  expect session.answer("look") == screen and answer.lines().size == 1
}

test "a refusal gives its own reason, and names what was typed" {
  var session = Session(:student, 1)
  expect session.answer("follow") == `Ask for a "hint" first.`
  _ = session.answer("b s, e r")
  for line in ["amber soup", "lift amber", "tape amber", "peel amber", "swap bamboo amber"] {
    expect session.answer(line) == "There's no amber lid in this cupboard."
  }

  for line in ["lift iron", "tape iron", "peel iron", "swap bamboo iron"] {
    expect session.answer(line) == "The iron lid isn't on anything."
  }

  expect session.answer("iron lunch, bamboo tea") == "There's no tea tin in this cupboard."
  expect session.answer("swap b e b") == "The bamboo lid can only be in a circle once."

  session = Session(:office, 2)
  expect session.answer("bamboo rice")
    == "The bamboo lid doesn't fit the rice pan, however hard you press."
}

test "any number needs peace first, and then has to be in the list" {
  var session = Session(:student, 1)
  line = "circle {each("0", "2", "-1", "-9223372036854775808", "99999999999999999999")}"
  expect session.answer(line) == `Make peace first, by hand or by "propose lids".`
  screen = session.answer("propose lids")
  expect session.answer(line) == `Name a circle by its number. Type "circles" to list them.`
  expect session.answer("look") == screen
}

test "a win says where to go from there" {
  (level, advice) = each(
    (Level.student, `Type "next" for The Newlyweds' Drawer.`),
    (Level.grandmother, `That was the last level. Type "new" for another cupboard, or "quit".`),
  )
  var session = Session(level, 1)
  expect not session.answer("look").contains(advice)
  game.follow_hints_to_the_end(edit session.game)
  expect session.answer("look").ends_with(advice)
  expect session.answer("quit") == "You close the cupboard. Not a rattle."
}

test "all nine lids can be taped, and a deal starts with none" {
  var session = Session(:grandmother, 1)
  _ = session.answer("propose lids")
  for lid in "i a h b g c f d e".words() { _ = session.answer("tape {lid}") }
  expect session.answer("clear").contains(
    "\nTAPED DOWN: amber, bamboo, cork, dented, elastic, foil, glass, hinged, iron\nTHE COOK"
  )

  expect session.answer(each("new", "next", "new 6")) == Session(:grandmother, 2).screen()
}

test "follow peels a lid only after a hint has said to" {
  var session = Session(:student, 1)
  screen = session.answer("propose lids")
  circle = session.answer("hint")
  _ = session.answer("tape elastic")
  expect session.answer("follow") == "The elastic lid is taped down."
  expect session.answer("hint") == """
    HINT: the next step would move the elastic lid, so peel its tape off first.
    Type "follow", or "peel elastic".
    """
  expect session.answer(each("follow", "peel elastic")) == screen
  expect session.answer("follow") == `Ask for a "hint" first.`
  expect session.answer("hint") == circle
  expect session.answer("follow").contains("YOU WIN, with 1 hint!")
}

test "a stray q changes nothing, and ? and exit stand for help and quit" {
  var session = Session(:student, 1)
  screen = session.answer("b s")
  for line in ["q", "Q"] {
    expect session.answer(line) == `Name a lid and a container, as in "amber soup", or type "help".`
    expect not session.is_over
  }

  expect session.answer("look") == screen
  expect session.answer("?") == view.help
  expect session.answer("exit") == "You close the cupboard. Something falls over inside."
  expect session.is_over
}
