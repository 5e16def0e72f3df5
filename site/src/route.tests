test "new jars are never the ones that the player already has" {
  seed = Well.gate.seed_for_new_jars(Well.gate.first_seed, each(0..30))
  expect Well.gate.draw(seed).sizes != [3, 5, 0, 0]
}
