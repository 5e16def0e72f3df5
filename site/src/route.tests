test "new jars are never the ones that the player already has" {
  seed = Well.gate.seed_for_new_jars(Well.gate.first_seed, each(0..30))
  expect Well.gate.draw(seed).sizes != [3, 5, 0, 0]
}

test "any seed gives each of a well's camels a ration of its own" (well: Well, seed: Int) {
  rations = well.deal(seed).rations()
  expect rations.size == well.camels and Set.of(rations).size == well.camels
}

// A save has only its seed and its acts. If this fails, saved games would come back with other
// jars.
test "each well's first seed deals what it always has" {
  deals = Well.all.map(well => well.draw(well.first_seed))
  expect deals.map(deal => deal.sizes) == [
    [3, 5, 0, 0],
    [4, 11, 0, 0],
    [3, 4, 9, 0],
    [3, 8, 0, 0],
    [5, 13, 8, 0],
    [4, 11, 9, 0],
    [6, 15, 10, 17],
    [7, 11, 18, 13],
  ]
  expect deals.map(deal => deal.rations())
    == [[4], [8, 5], [8, 7], [7, 6], [11, 7, 10], [6, 3], [12, 16, 8], [17, 8, 16]]
}
