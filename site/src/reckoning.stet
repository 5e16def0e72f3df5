// Which clues are on the slate. Like the ledger, it's never shown a size that isn't chalked.
import ./clue { Clue, SomeSizes, agrees, no_sizes, sets_in_range }
import ./game { Game }
import ./jars { Sizes, max_jars }
import ./ledger { Guess, Ledger, explains }
import ./terms { Terms }

// A clue, and the number from 1 of the pour that gave it.
pub data Row { key pour: Int, clue: Clue }

pub fn chalked_sizes(game: Game) -> SomeSizes {
  claim every jar, size in result { size == game.chalked_size(jar) }

  [game.chalked_size(0), game.chalked_size(1), game.chalked_size(2), game.chalked_size(3)]
}

// Chalk stays on, so a supposition that it has ended needn't be taken out of the save.
pub fn still_supposed(game: Game, saved: SomeSizes) -> SomeSizes {
  // Any size in range stays supposed until its own jar is chalked.
  claim every jar in 0..max_jars {
    is_in_range = saved[jar] is some(size) and game.ledger.terms.choices(jar).has(size)
    result[jar] == if is_in_range and game.chalked_size(jar) is none { saved[jar] } else { none }
  }

  terms = game.ledger.terms
  var supposed = no_sizes
  for jar in 0..max_jars {
    size = saved[jar] else continue
    if game.chalked_size(jar) is none and terms.least(jar) <= size <= terms.most(jar) {
      supposed[jar] = size
    }
  }

  supposed
}

pub spec fn all_hold(rows: [Row], sizes: Sizes) -> Bool {
  every row in rows { row.clue.holds_for(sizes) }
}

// Whether this is the only one of the rows that rules these sizes out.
pub spec fn Row.objects_alone(self, rows: [Row], sizes: Sizes) -> Bool {
  not @clue.holds_for(sizes)
    and every other in rows { other.pour == @pour or other.clue.holds_for(sizes) }
}

pub spec fn is_oldest_first(rows: [Row]) -> Bool {
  every later in 0..rows.size {
    every earlier in 0..later { rows[earlier].pour < rows[later].pour }
  }
}

pub spec fn Row.restates_its_line(self, ledger: Ledger, chalked: SomeSizes) -> Bool {
  line = ledger.lines.get(@pour - 1) else return false
  line.is_news and every sizes: Sizes {
    if agrees(sizes, chalked) { @clue.holds_for(sizes) == line.statement.holds_for(sizes) }
  }
}

pub fn slate_rows(game: Game) -> List<Row> {
  spec terms = game.ledger.terms
  spec marks = chalked_sizes(game)

  // With the range and the chalk, the clues allow exactly the sets of sizes that the pours do.
  claim every sizes: Sizes {
    if terms.allows(sizes) {
      (agrees(sizes, marks) and all_hold(result, sizes)) == explains(sizes, game.ledger.seen)
    }
  }

  // None can be spared.
  claim every row in result {
    any sizes: Sizes {
      terms.allows(sizes) and agrees(sizes, marks) and row.objects_alone(result, sizes)
    }
  }

  claim is_oldest_first(result)
  claim every row in result { row.restates_its_line(game.ledger, marks) }

  chalked = chalked_sizes(game)
  without_spares(news_rows(game.ledger, chalked), sets_in_range(game.ledger.terms, chalked))
}

// A player who supposes only real sizes is never told that a clue fails, or shown anything false.
pub proof fn real_sizes_never_fail(game: Game, supposed: SomeSizes, row: Row) {
  require slate_rows(game).has(row) and agrees(game.real_jars().sizes, supposed)

  spec verdict = row.clue.verdict(game.ledger.terms, supposed)
  claim verdict is not some(:failing)
  claim if verdict is some(:leaving(rest)) { rest.holds_for(game.real_jars().sizes) }
}

// Whether this clue names the jar, and is false of every set in range that gives it this size.
pub spec fn Row.cannot_hold_with(self, guess: Guess, terms: Terms) -> Bool {
  @clue.letters.times[guess.jar] != 0 and every sizes: Sizes {
    if terms.allows(sizes) and sizes[guess.jar] == guess.size { not @clue.holds_for(sizes) }
  }
}

// What "Strike out" would strike. Each size is tried by itself, since a clue that fails only for
// several together doesn't say which of them is wrong.
pub fn sizes_to_strike(game: Game, rows: [Row], supposed: SomeSizes) -> List<Guess> {
  claim every guess: Guess {
    result.has(guess)
      == (supposed[guess.jar] == guess.size
        and not game.is_struck(guess)
        and any row in rows { row.cannot_hold_with(guess, game.ledger.terms) })
  }

  claim every at in 1..result.size { result[at - 1].jar < result[at].jar }

  var guesses = List<Guess>()
  for jar in 0..max_jars {
    size = supposed[jar] else continue
    guess = Guess { jar, size }
    if not game.is_struck(guess) and fails_alone(guess, rows, game.ledger.terms) {
      guesses.push(guess)
    }
  }

  guesses
}

// Whatever is supposed, the button goes only for sizes that the pours rule out, and never by day.
pub proof fn only_wrong_sizes_are_struck_out(game: Game, supposed: SomeSizes, guess: Guess) {
  require sizes_to_strike(game, slate_rows(game), supposed).has(guess)
  claim not game.ledger.leaves_open(guess) and game.real_jars().sizes[guess.jar] != guess.size
  claim game.light == :night
}

fn fails_alone(guess: Guess, rows: [Row], terms: Terms) -> Bool {
  claim result == any row in rows { row.cannot_hold_with(guess, terms) }

  var alone = no_sizes
  alone[guess.jar] = guess.size
  rows.any(row => row.clue.verdict(terms, alone) is some(:failing))
}

fn news_rows(ledger: Ledger, chalked: SomeSizes) -> List<Row> {
  claim is_oldest_first(result)
  claim every row in result { row.restates_its_line(ledger, chalked) }
  claim every at, line in ledger.lines {
    if line.is_news {
      any row in result { row.pour == at + 1 }
    }
  }

  var rows = List<Row>()
  for at, line in ledger.lines {
    if line.is_news {
      rows.push(Row { pour: at + 1, clue: Clue(line.statement, chalked) })
    }
  }

  rows
}

// Drops, in order, each row that follows from the others that haven't been dropped.
fn without_spares(rows: [Row], sets: [Sizes]) -> List<Row> {
  proved require is_oldest_first(rows)
  claim is_oldest_first(result) and every row in result { rows.has(row) }
  claim every sizes in sets { all_hold(result, sizes) == all_hold(rows, sizes) }
  claim every row in result {
    any sizes in sets { row.objects_alone(result, sizes) }
  }

  var kept = List<Row>()
  for at, row in rows {
    invariant every sizes in sets {
      if all_hold(kept, sizes) and all_hold(rows[at..], sizes) { all_hold(rows, sizes) }
    }

    invariant every needed in kept {
      any sizes in sets {
        needed.objects_alone(kept, sizes) and all_hold(rows[at..], sizes)
      }
    }

    later = rows[at + 1..]
    is_needed = sets.any(
      sizes => not row.clue.is_true_of(sizes) and allow(later, sizes) and allow(kept, sizes)
    )
    if is_needed { kept.push(row) }
  }

  kept
}

fn allow(rows: [Row], sizes: Sizes) -> Bool {
  claim result == all_hold(rows, sizes)

  rows.all(row => row.clue.is_true_of(sizes))
}
