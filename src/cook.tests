import ./fixtures { love_triangle, spare_lid }
import ./search { peaceful_arrangements }

fn challenges(chosen: [Demand]) -> Bool {
  is_challenging(love_triangle(), peaceful_arrangements(love_triangle()), chosen)
}

test "a demand that forces a compromise is a challenge" {
  expect challenges([:covered(:soup, :leakproof)])
}

test "a demand that lets one side have its way isn't" {
  expect not challenges([:pampered_lid(:amber, 2)])
  expect not challenges([:pampered_container(:soup, 1)])
}

test "demands can't be impossible, or say the same thing twice" {
  expect not challenges([:covered(:soup, :leakproof), :pampered_lid(:amber, 1)])
  expect not challenges([:covered(:soup, :leakproof), :pampered_lid(:amber, 2)])
}

test "the cook turns down a cupboard with only one peace" (seed: Int) {
  var rng = random.new(seed)
  expect choose_demands(spare_lid(), peaceful_arrangements(spare_lid()), 1, edit rng) is none
}
