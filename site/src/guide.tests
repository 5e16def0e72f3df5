import ./deal { Deal, max_camels }
import ./jars { Liters, Sizes }
import ./rambler { ActCount, ramble }
import ./route { Well }

fn expect_hints_to_win(take game: Game) {
  start = game.moves
  var hints = 0
  while advice(game) is some(act) {
    expect game.play(act) is :moved(_) | :chalked(_) | :drank(_, _)
    hints += 1

    // Only the chalk marks are free.
    expect game.moves - start < 60 and hints < 60 + game.jar_count()
  }

  expect game.is_won()
}

test "following the guide wins at every well, without a wasted move" {
  set_time_limit(120s)
  well = Well.all[each(0..Well.all.size)]
  game = well.deal(each(0..6))
  expect game.rations().size == well.camels
  expect_hints_to_win(game)
}

test "following the guide wins after a player's own acts" (
  well: Well,
  seed: Int,
  acts_seed: Int,
  acts: ActCount,
) {
  set_time_limit(120s)
  var game = well.deal(seed)
  ramble(edit game, acts_seed, acts)
  expect_hints_to_win(game)
}

// A deal for each set of jars that makes enough riddles for the well's camels.
fn deal_for_each_set(well: Well) -> List<Deal> {
  terms = well.deal(0).ledger.terms
  sets = terms.every_set().filter(
    sizes => recipes_from(Jars(sizes)).count(recipe => recipe.moves.size >= 4) >= well.camels
  )
  var deals = Map<Sizes, Deal>()
  for seed in 0..20 * sets.size {
    deal = Deal(terms, well.camels, seed)
    deals[deal.sizes] = deal
    if deals.size == sets.size { break }
  }

  expect not sets.is_empty() and sets.all(sizes => deals.has(sizes))
  deals.values()
}

test "with three jars, the guide wins with every set that can be dealt" {
  set_time_limit(120s)
  well = Well.all[each(0..Well.all.size)]
  if well.jar_count != 3 { return }
  for deal in deal_for_each_set(well) { expect_hints_to_win(Game(deal, well.light)) }
}

// Two games stand alike if each set of jars that's still possible would hold the same water.
data Position { worlds: List<Jars>, marks: List<Guess>, drunk: [Liters; max_camels] }

fn position_of(game: Game) -> Position {
  var worlds = game.ledger.possible.map(sizes => Jars(sizes))
  for seen in game.ledger.seen { worlds = worlds.map(jars => jars.after(seen.move())) }
  Position { worlds, marks: game.chalk_marks(), drunk: game.drunk }
}

fn every_act_with_two_jars(game: Game) -> List<Act> {
  var acts = game.ledger.terms.choices(1).map(size => Act.chalk(Guess { jar: 1, size }))
  for jar in 0..2 {
    acts.extend([:move(:fill(jar)), :move(:empty(jar)), :move(:pour(jar, 1 - jar))])
    for camel in 0..game.rations().size { acts.push(:offer(jar, camel)) }
  }

  acts
}

test "with two jars, the guide wins from every position that a player can reach" {
  set_time_limit(120s)
  well = Well.all[each(0..Well.all.size)]
  if well.jar_count > 2 { return }
  for deal in deal_for_each_set(well) {
    var games: List<Game> = [Game(deal, well.light)], reached = Set<Position>()
    while games.pop() is some(game) {
      if not reached.add(position_of(game)) { continue }
      expect_hints_to_win(game)
      games.append(every_act_with_two_jars(game).map(act => game.after([act])))
    }
  }
}

test "the guide's first advice doesn't depend on the real sizes" {
  expect advice(Well.dunes.deal(each(1..8))) == advice(Well.dunes.deal(0))
}
