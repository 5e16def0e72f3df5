// A slow but sure player, who shows that a game can be won from any position. The page never calls
// him. He can do only what a player can, since he has no way to change a game but `play`.
import ./algebra { Amount }
import ./deal { Deal }
import ./game { Camel, Game }
import ./jars { Jar, Jars, Move, Sizes, max_jars, max_liters }
import ./ledger { Guess, replay }
import ./recipes { Recipe, follow }
import ./secrecy { levels_are_no_secret, look_alike }

// He opens the deal only for its recipes, once every size is chalked.
pub fn win(edit game: Game, deal: Deal) {
  proved require game.real_deal() == deal
  claim terminates
  claim game.is_won()

  // Only a 64-bit count of moves or of jarfuls could overflow.
  claim never panics except [Game.play, Amount.plus, Amount.minus, Amount.liters]

  for jar in 1..game.jar_count() {
    invariant every done in 0..jar { game.chalked_size(done) is not none }

    deduce(edit game, jar)
  }

  for camel, recipe in deal.recipes {
    invariant every done in 0..camel { not game.is_thirsty(done) }

    serve(edit game, camel, recipe)
  }
}

// He drains jarful after jarful through the smallest jar. Had the jar another size, the water
// would be off by at least a liter more for each jarful, and the two jars can hide only so much.
fn deduce(edit game: Game, jar: Jar) {
  proved require 1 <= jar < game.jar_count()
  claim terminates
  claim game.real_deal() == old game.real_deal()
  claim every each in 0..max_jars {
    if each == jar or old game.chalked_size(each) is not none {
      game.chalked_size(each) is not none
    }
  }

  make(edit game, :empty(0))
  make(edit game, :empty(jar))
  spec var jarfuls = 0
  loop {
    invariant every each in 0..max_jars {
      if old game.chalked_size(each) is not none { game.chalked_size(each) is not none }
    }

    invariant has_drained(game, jar, jarfuls)
    decreases (
      max(2 * max_liters + 1 - jarfuls, 0),
      game.real_jars().water[jar],
      game.real_jars().water[0],
    )

    if game.ledger.proven_size(jar) is some(size) {
      _ = game.play(:chalk(Guess { jar, size }))
      return
    }

    proof doubt_cannot_last(game, jar, jarfuls)
    spec before = game
    move: Move = if game.is_empty(jar) {
      :fill(jar)
    } else if game.is_full(0) {
      :empty(0)
    } else {
      :pour(jar, 0)
    }

    make(edit game, move)
    proof keeps_draining(before, game, jar, jarfuls, move)
    spec jarfuls += jarfuls_in(move)
  }
}

// Whether the water in this jar and the smallest is off by just what that many jarfuls would be.
spec fn differ_by(real: Jars, other: Jars, jar: Jar, jarfuls: Int) -> Bool {
  other.water[0] + other.water[jar] - real.water[0] - real.water[jar]
    == jarfuls * (other.sizes[jar] - real.sizes[jar])
}

spec fn has_drained(game: Game, jar: Jar, jarfuls: Int) -> Bool {
  every sizes in game.ledger.possible {
    differ_by(game.real_jars(), replay(sizes, game.ledger.seen), jar, jarfuls)
  }
}

proof fn doubt_cannot_last(game: Game, jar: Jar, jarfuls: Int) {
  require has_drained(game, jar, jarfuls) and game.ledger.proven_size(jar) is none
  claim jarfuls <= 2 * max_liters
}

// Whether the move passes water on, adds one whole jarful, or pours away one whole smallest jar.
spec fn is_draining(jars: Jars, jar: Jar, move: Move) -> Bool {
  move == :pour(jar, 0)
    or (move == :fill(jar) and jars.is_empty(jar))
    or (move == :empty(0) and jars.is_full(0))
}

spec fn jarfuls_in(move: Move) -> Int {
  if move is :fill(_) { 1 } else { 0 }
}

proof fn keeps_draining(before: Game, game: Game, jar: Jar, jarfuls: Int, move: Move) {
  require jar != 0 and has_drained(before, jar, jarfuls)
  require is_draining(before.real_jars(), jar, move) and is_after(game, before, move)
  claim has_drained(game, jar, jarfuls + jarfuls_in(move))

  spec real = before.real_jars()
  prove every sizes in game.ledger.possible {
    differ_by(game.real_jars(), replay(sizes, game.ledger.seen), jar, jarfuls + jarfuls_in(move))
  } by {
    levels_are_no_secret(before.ledger, real.sizes, sizes)
    gap_grows(real, replay(sizes, before.ledger.seen), jar, jarfuls, move)
  }
}

proof fn gap_grows(real: Jars, other: Jars, jar: Jar, jarfuls: Int, move: Move) {
  require jar != 0 and look_alike(real, other) and real.sizes[0] == other.sizes[0]
  require differ_by(real, other, jar, jarfuls) and is_draining(real, jar, move)
  claim differ_by(real.after(move), other.after(move), jar, jarfuls + jarfuls_in(move))
}

fn serve(edit game: Game, camel: Camel, recipe: Recipe) {
  proved require game.known_jars() is not none and game.real_deal().recipes.get(camel) == recipe
  claim terminates
  claim game.real_deal() == old game.real_deal() and game.known_jars() is not none
  claim every each: Camel {
    if each == camel or not old game.is_thirsty(each) { not game.is_thirsty(each) }
  }

  for jar in 0..max_jars {
    invariant keeps_progress(game, old game)
    invariant every done in 0..jar { game.is_empty(done) }

    make(edit game, :empty(jar))
  }

  prove game.real_jars() == Jars(game.real_deal().sizes)
  for at, move in recipe.moves {
    invariant keeps_progress(game, old game)
    invariant follow(game.real_jars(), recipe.moves[at..]).water.has(recipe.liters)

    make(edit game, move)
  }

  jars = game.known_jars() else panic("every size is chalked")
  prove jars.water.has(recipe.liters)
  jar = jars.water.find(recipe.liters) else panic("the recipe works")
  _ = game.play(:offer(jar, camel))
}

fn make(edit game: Game, move: Move) {
  claim terminates
  claim keeps_progress(game, old game) and is_after(game, old game, move)

  // A move that's pointless with the real jars isn't recorded, but it's pointless with any others.
  spec real = game.real_jars()
  prove every sizes in game.ledger.possible {
    if not real.is_changed_by(move) { not replay(sizes, game.ledger.seen).is_changed_by(move) }
  } by {
    levels_are_no_secret(game.ledger, real.sizes, sizes)
  }

  _ = game.play(:move(move))
}

spec fn keeps_progress(game: Game, before: Game) -> Bool {
  game.real_deal() == before.real_deal()
    and game.drunk == before.drunk
    and every jar in 0..max_jars {
      if before.chalked_size(jar) is not none { game.chalked_size(jar) is not none }
    }
}

// Whether the move has been made with every set of jars that's still possible.
spec fn is_after(game: Game, before: Game, move: Move) -> Bool {
  game.real_jars() == before.real_jars().after(move) and every sizes in game.ledger.possible {
    before.ledger.possible.has(sizes)
      and replay(sizes, game.ledger.seen) == replay(sizes, before.ledger.seen).after(move)
  }
}
