test "a cupboard has its level's size, and a soup tub" (level: Level, seed: Int) {
  var rng = random.new(seed)
  cupboard = stock(level, edit rng)
  expect cupboard.lids.size == level.lids and cupboard.containers.size == level.containers
  expect cupboard.containers.has(:soup)
}

test "everything ranks just what it fits, once each" (level: Level, seed: Int) {
  var rng = random.new(seed)
  cupboard = stock(level, edit rng)
  for lid, ranking in cupboard.lids {
    expect Set.of(ranking).size == ranking.size
    expect ranking.all(container => cupboard.fits(Pair { lid, container }))
  }

  for container, ranking in cupboard.containers {
    expect Set.of(ranking).size == ranking.size
    expect ranking.all(lid => cupboard.fits(Pair { lid, container }))
  }
}

test "every arrangement in a history is peaceful" (seed: Int) {
  var rng = random.new(seed), cupboard = Cupboard { lids: Map(), containers: Map() }
  first_pairs = List.filled_by(6, at => Pair { lid: Lid.all[at], container: Container.all[at] })
  for pair in first_pairs {
    cupboard.lids[pair.lid] = []
    cupboard.containers[pair.container] = []
  }

  history = write_history(edit cupboard, first_pairs, edit rng)
  expect history[0] == Arrangement.of(first_pairs)
  expect history.all(arrangement => cupboard.is_peaceful(arrangement))
}
