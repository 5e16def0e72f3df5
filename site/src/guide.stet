// The caravan's guide gives the hints and sets the par. She knows only what the ledger does.
import random
import ./game { Act, Game }
import ./jars { Jars, Move, Outcome }
import ./ledger { Guess, Ledger }
import ./recipes { recipes_from, useful_moves }

// She weighs a pour against this many of the possible sets of jars.
const sample_size = 24

// Once she has found a pour that tells her something, she looks this much further for a better one.
const patience = 1

pub fn advice(game: Game) -> Act? {
  if game.is_won() { return none }
  if game.known_jars() is some(jars) { return toward_a_drink(game, jars) }
  for jar in 0..game.jar_count() {
    if game.chalked_size(jar) is none and game.ledger.proven_size(jar) is some(size) {
      return :chalk(Guess { jar, size })
    }
  }

  :move(toward_a_telling_pour(imagine(game.ledger)))
}

// She never has the player chalk a size that would be refused, or offer a wrong ration.
pub proof fn advice_is_accepted(game: Game) {
  claim if advice(game) returns some(act) and act is not :move(_) {
    game.ruling(act) is :chalked(_) | :drank(_, _)
  }
}

// She has a hint until the game is won, so par is never the count of an unfinished game.
pub proof fn advice_lasts_until_the_win(game: Game) {
  claim if advice(game) returns hint { (hint is none) == game.is_won() }
}

// The number of moves in which the guide finishes the game.
pub fn par(take game: Game) -> Int {
  while advice(game) is some(act) { _ = game.play(act) }
  game.moves
}

fn toward_a_drink(game: Game, jars: Jars) -> Act {
  for recipe in recipes_from(jars) {
    camel = game.rations().find(recipe.liters) else continue
    if not game.is_thirsty(camel) { continue }
    if recipe.moves.first() is some(move) { return :move(move) }
    return :offer(jars.water.find(recipe.liters) else panic("it's measured already"), camel)
  }

  panic("every ration can be measured")
}

// The sample stays the same until a pour rules something out, so she never abandons a plan for a
// worse one.
fn imagine(ledger: Ledger) -> List<Jars> {
  var rng = random.new(0)
  var worlds = rng.sample(ledger.possible, sample_size).map(sizes => Jars(sizes))
  for observation in ledger.seen { worlds = worlds.map(jars => jars.after(observation.move())) }
  worlds
}

data Plan { first_move: Move?, worlds: List<Jars> }

// Searches breadth first for the pour that tells the most for the moves that it takes to set up.
fn toward_a_telling_pour(worlds: List<Jars>) -> Move {
  var plans: List<Plan> = [Plan { first_move: none, worlds }]
  var visited = Set.of([worlds])
  var best_move: Move? = none, best_rate = 0.0, length = 0, rounds_left = patience
  while not plans.is_empty() and rounds_left >= 0 {
    length += 1
    for plan in replace(edit plans, []) {
      for move in useful_moves(plan.worlds[0]) {
        first_move = plan.first_move else move
        rate = surprise(plan.worlds, move) / F64(length)
        if rate > best_rate { (best_move, best_rate) = (some(first_move), rate) }
        if rate > 0.0 { continue }
        next = plan.worlds.map(jars => jars.after(move))
        if visited.add(next) { plans.push(Plan { first_move, worlds: next }) }
      }
    }

    if best_move is not none { rounds_left -= 1 }
  }

  best_move else panic("some pour tells any two sets of jars apart")
}

// The entropy of a move's outcome, which is 0 if it would end the same way in every world.
fn surprise(worlds: [Jars], move: Move) -> F64 {
  :pour(from, to) = move else return 0.0
  Outcome.all.sum(outcome => {
    share = F64(worlds.count(jars => jars.outcome(from, to) == outcome)) / F64(worlds.size)
    if share > 0.0 { -share * share.ln() } else { 0.0 }
  })
}
