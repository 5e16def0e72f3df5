import ./game { Light }
import ./rambler { ramble }
import ./terms { Terms }

// The proof lets a count overflow, so this shows that none does in a real game.
test "the plodder finishes a game that someone else began" {
  deal = Deal(Terms { jar_count: each(2, 3, 4), smallest: 7, largest: 19 }, 3, each(0..3))
  var game = Game(deal, each(Light.day, Light.night))
  ramble(edit game, 1, each(0, 30))
  win(edit game, deal)
  expect game.drunk == deal.rations()
}
