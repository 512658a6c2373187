import ./fixtures { arranged, pairs }

test "a new pair leaves both old partners alone" {
  var arrangement = arranged([(:amber, :soup), (:cork, :jam), (:foil, :pie)])
  arrangement.put(Pair { lid: :amber, container: :jam })
  expect arrangement == arranged([(:amber, :jam), (:foil, :pie)])
  expect arrangement.container_of(:cork) is none and arrangement.lid_of(:soup) is none
  expect arrangement.container_of(:amber) == :jam and arrangement.lid_of(:jam) == :amber
}

test "lifting a lid uncovers only its container" {
  var arrangement = arranged([(:amber, :soup), (:cork, :jam)])
  arrangement.lift(:amber)
  expect arrangement == arranged([(:cork, :jam)])
}

test "in a swap, each lid takes the next one's container" {
  expect swapped(pairs([(:amber, :soup), (:cork, :jam), (:foil, :pie)]))
    == pairs([(:amber, :jam), (:cork, :pie), (:foil, :soup)])
}
