import ./route { Well }

test "following the guide wins at every well, without a wasted move" {
  set_time_limit(120s)
  well = Well.all[each(0..Well.all.size)]
  var game = well.deal(each(0..6))
  expect game.rations().size == well.camels
  while advice(game) is some(act) {
    expect game.play(act) is :moved(_) | :chalked(_) | :drank(_, _)
    expect game.moves < 60
  }

  expect game.is_won()
}

test "the guide's first advice doesn't depend on the real sizes" {
  expect advice(Well.dunes.deal(each(1..8))) == advice(Well.dunes.deal(0))
}
