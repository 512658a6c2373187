import ./fixtures { arranged, best_for_containers, best_for_lids, love_triangle, pairs, spare_lid }

test "longing on one side isn't an elopement" {
  expect love_triangle().elopements(each(best_for_lids(), best_for_containers())).is_empty()
}

test "two who prefer each other to their partners elope" {
  arrangement = arranged([(:amber, :jam), (:bamboo, :pie), (:foil, :soup)])
  expect love_triangle().elopements(arrangement) == pairs([(:foil, :jam)])
}

test "anything that fits is better than being alone" {
  expect spare_lid().elopements(Arrangement()).size == 5
  expect spare_lid().elopements(arranged([(:amber, :soup)])) == pairs([(:bamboo, :jam)])
}

test "there can be peace with a lid left over" {
  expect spare_lid().is_peaceful(arranged([(:amber, :soup), (:bamboo, :jam)]))
}

test "there's no peace with a lid where it doesn't fit" {
  expect not spare_lid().is_peaceful(arranged([(:amber, :soup), (:bamboo, :jam), (:foil, :pie)]))
}

test "a lid that's alone regrets everything that it fits" {
  expect spare_lid().regrets(arranged([(:amber, :jam), (:foil, :soup)])) == [1, 2, 0]
}
