// A player who acts at random, to reach positions that the guide never would.
import random { Rng }
import ./game { Act, Game }
import ./jars { Jar }
import ./ledger { Guess }

pub type ActCount = Int where 0 <= it <= 120

// Any act that the page allows, and strikes that only a save could have. Nearly half are pours.
pub fn random_act(game: Game, edit rng: Rng) -> Act {
  jar: Jar = rng.below(game.jar_count())
  match rng.below(17) {
    0..=2 => :move(:fill(jar))
    3..=4 => :move(:empty(jar))
    5 => :offer(jar, rng.below(game.rations().size))
    6 => :chalk(random_guess(game, jar, edit rng))
    7 => :ask
    8 => :strike([random_guess(game, jar, edit rng)])
    else => :move(:pour(jar, (jar + rng.between(1, game.jar_count() - 1)) % game.jar_count()))
  }
}

fn random_guess(game: Game, jar: Jar, edit rng: Rng) -> Guess {
  Guess { jar, size: rng.between(game.ledger.terms.least(jar), game.ledger.terms.most(jar)) }
}

pub fn ramble(edit game: Game, seed: Int, acts: ActCount) {
  var rng = random.new(seed)
  for _ in 0..acts { _ = game.play(random_act(game, edit rng)) }
}
