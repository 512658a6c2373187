test "next goes up a level until the last, and new stays or jumps" {
  var session = Session(:potluck, 10)
  expect session.answer("next") == Session(:grandmother, 11).screen()
  expect session.answer("next") == Session(:grandmother, 12).screen()
  expect session.answer("new 2") == Session(:newlyweds, 13).screen()
  expect session.answer("new") == Session(:newlyweds, 14).screen()
}

test "there's a cupboard after the largest seed" {
  var session = Session(:student, Int.max_value())
  expect session.answer("new") == Session(:student, Int.min_value()).screen()
}
