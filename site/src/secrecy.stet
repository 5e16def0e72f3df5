// Proofs that the real sizes get out only through how pours end. None of this runs in the page.
import ./algebra { Observation }
import ./game { Act, Game }
import ./guide
import ./jars { Jar, Jars, Sizes, max_jars }
import ./ledger { Guess, Ledger, explains, replay }
import ./reckoning { slate_rows }

pub spec fn look_alike(one: Jars, other: Jars) -> Bool {
  every jar in 0..max_jars {
    one.is_empty(jar) == other.is_empty(jar) and one.is_full(jar) == other.is_full(jar)
  }
}

// Whichever of the possible sizes are real, the same jars are empty and the same are full.
pub proof fn levels_are_no_secret(ledger: Ledger, one: Sizes, other: Sizes) {
  require ledger.possible.has(one) and ledger.possible.has(other)
  claim look_alike(replay(one, ledger.seen), replay(other, ledger.seen))

  stay_alike(one, other, ledger.seen)
}

proof fn stay_alike(one: Sizes, other: Sizes, seen: [Observation]) {
  require every jar in 0..max_jars { (one[jar] == 0) == (other[jar] == 0) }
  require explains(one, seen) and explains(other, seen)
  claim look_alike(replay(one, seen), replay(other, seen))

  if not seen.is_empty() { stay_alike(one, other, seen[..seen.size - 1]) }
}

// Two games that differ only in their real sizes give the page the same answer to every question.
pub proof fn twins_show_the_same(game: Game, twin: Game, guess: Guess) {
  require game.is_twin_of(twin)

  spec jar = guess.jar
  claim game.is_empty(jar) == twin.is_empty(jar) and game.is_full(jar) == twin.is_full(jar)
  claim game.chalked_size(jar) == twin.chalked_size(jar) and game.known_jars() == twin.known_jars()
  claim game.is_struck(guess) == twin.is_struck(guess)

  levels_are_no_secret(game.ledger, game.real_jars().sizes, twin.real_jars().sizes)
}

// Only a pour that shifts water in both can tell them apart. So a free try, a lucky guess or an
// offer to a camel gives nothing away.
pub proof fn twins_report_the_same(game: Game, twin: Game, act: Act) {
  require game.is_twin_of(twin)
  claim game.ruling(act) == twin.ruling(act)
    or (game.ruling(act) is :moved(:poured(_, _, _))
      and twin.ruling(act) is :moved(:poured(_, _, _)))

  levels_are_no_secret(game.ledger, game.real_jars().sizes, twin.real_jars().sizes)
}

pub proof fn twins_get_the_same_hint(game: Game, twin: Game) {
  require game.is_twin_of(twin)
  claim if guide.advice(game) returns hint and guide.advice(twin) returns other { hint == other }

  prove game.known_jars() == twin.known_jars()
  prove every jar: Jar { game.chalked_size(jar) == twin.chalked_size(jar) }
}

// A verdict goes only by its clue, the range and what's supposed, so those are the same too.
pub proof fn twins_have_the_same_slate(game: Game, twin: Game) {
  require game.is_twin_of(twin)
  claim if slate_rows(game) returns rows and slate_rows(twin) returns others { rows == others }
}
