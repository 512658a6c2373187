import ./fixtures { arranged, best_for_containers, best_for_lids, compromise, love_triangle }

// Whether the demand is met by each peaceful arrangement, and then by an empty one.
fn verdicts(demand: Demand) -> List<Bool> {
  [best_for_lids(), compromise(), best_for_containers(), Arrangement()].map(
    arrangement => demand.is_met(love_triangle(), arrangement)
  )
}

expect verdicts(:covered(:soup, :leakproof)) == [false, true, false, false]
expect verdicts(:apart(Pair { lid: :amber, container: :jam })) == [false, true, true, true]
expect verdicts(:pampered_lid(:foil, 2)) == [true, true, false, false]
expect verdicts(:pampered_container(:pie, 1)) == [false, false, true, false]

test "a win takes both peace and a satisfied cook" {
  demands: List<Demand> = [:covered(:soup, :leakproof)]
  restless = arranged([(:amber, :soup), (:bamboo, :jam), (:foil, :pie)])
  expect wins(love_triangle(), demands, compromise())
  expect not wins(love_triangle(), demands, best_for_lids())
  expect not wins(love_triangle(), demands, restless)
}

test "more than one arrangement can win" {
  expect wins(love_triangle(), [:pampered_lid(:foil, 2)], each(best_for_lids(), compromise()))
}
