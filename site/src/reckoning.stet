// Which clues are on the slate. Like the ledger, it's never shown a size that isn't chalked.
import ./clue { Clue, SomeSizes, agrees, no_sizes, sets_in_range }
import ./game { Game }
import ./jars { Sizes, max_jars }
import ./ledger { Ledger, explains }

// A clue, and the number from 1 of the pour that gave it.
pub data Row { key pour: Int, clue: Clue }

pub fn chalked_sizes(game: Game) -> SomeSizes {
  [game.chalked_size(0), game.chalked_size(1), game.chalked_size(2), game.chalked_size(3)]
}

// Chalk stays on, so a supposition that it has ended needn't be taken out of the save.
pub fn still_supposed(game: Game, saved: SomeSizes) -> SomeSizes {
  // Any size in range stays supposed until its own jar is chalked.
  claim every jar in 0..max_jars {
    is_in_range = saved[jar] is some(size) and game.ledger.terms.choices(jar).has(size)
    result[jar] == if is_in_range and game.chalked_size(jar) is none { saved[jar] } else { none }
  }

  terms = game.ledger.terms
  var supposed = no_sizes
  for jar in 0..max_jars {
    size = saved[jar] else continue
    if game.chalked_size(jar) is none and terms.least(jar) <= size <= terms.most(jar) {
      supposed[jar] = size
    }
  }

  supposed
}

pub spec fn all_hold(rows: [Row], sizes: Sizes) -> Bool {
  every row in rows { row.clue.holds_for(sizes) }
}

pub fn slate_rows(ledger: Ledger, chalked: SomeSizes) -> List<Row> {
  // Within the range and the chalk, the clues allow exactly the sizes that the pours do.
  claim every sizes: Sizes {
    if ledger.terms.allows(sizes) and agrees(sizes, chalked) {
      all_hold(result, sizes) == explains(sizes, ledger.seen)
    }
  }

  without_spares(news_rows(ledger, chalked), sets_in_range(ledger.terms, chalked))
}

fn news_rows(ledger: Ledger, chalked: SomeSizes) -> List<Row> {
  var rows = List<Row>()
  for at, line in ledger.lines {
    if line.is_news {
      rows.push(Row { pour: at + 1, clue: Clue(line.statement, chalked) })
    }
  }

  rows
}

// Drops, in order, each row that follows from the others that haven't been dropped.
fn without_spares(rows: [Row], sets: [Sizes]) -> List<Row> {
  var kept = List<Row>()
  for at, row in rows {
    later = rows[at + 1..]
    is_needed = sets.any(
      sizes => not row.clue.is_true_of(sizes) and allow(later, sizes) and allow(kept, sizes)
    )
    if is_needed { kept.push(row) }
  }

  kept
}

fn allow(rows: [Row], sizes: Sizes) -> Bool {
  claim result == all_hold(rows, sizes)

  rows.all(row => row.clue.is_true_of(sizes))
}
