import random
import ./deal { Deal }
import ./guide
import ./jars { Liters }
import ./notation { clue_text, statement_text, verdict_text }
import ./paper { Written, clues_on_paper, fails_on_paper, sets_with, verdict_on_paper }
import ./rambler { ActCount, random_act }
import ./reader { reads_true }
import ./route { Well }

fn slate_of(game: Game) -> List<Written> {
  rows = slate_rows(game)
  rows.map(row => Written { pour: row.pour, text: clue_text(row.clue) })
}

fn news_in(ledger: Ledger) -> List<Written> {
  var news = List<Written>()
  for at, line in ledger.lines {
    if not line.is_news { continue }
    text = statement_text(line.statement, ledger.terms.smallest) else panic("news has a letter")
    news.push(Written { pour: at + 1, text })
  }

  news
}

// Every third act is the guide's, so that sizes get chalked. It stops short of chalking the last.
fn unsolved_game(well: Well, seed: Int, acts: ActCount) -> Game {
  var game = well.deal(seed), rng = random.new(seed)
  for at in 0..acts {
    hint = if at % 3 == 2 { guide.advice(game) } else { none }
    next = game.after([hint else random_act(game, edit rng)])
    if next.known_jars() is not none { break }
    game = next
  }

  game
}

test "four of the guide's fourteen lines at the Well of Stars are enough" {
  var game = Well.stars.deal(Well.stars.first_seed)
  while guide.advice(game) is some(:move(move)) { _ = game.play(:move(move)) }
  expect game.ledger.lines.size == 14 and slate_of(game).size == 4
}

test "the slate has the clues that paper would, and they allow just what the pours do" (
  well: Well,
  seed: Int,
  acts: ActCount,
) {
  set_time_limit(120s)
  game = unsolved_game(well, seed, acts)
  (clues, chalked) = (slate_of(game), chalked_sizes(game))
  expect clues == clues_on_paper(well, news_in(game.ledger), chalked)
  allowed =
    sets_with(well, chalked).filter(sizes => clues.all(clue => reads_true(clue.text, sizes)))
  expect allowed == game.ledger.possible
}

test "each verdict is the one that paper would give, and no real size makes a clue fail" (
  well: Well,
  seed: Int,
  acts: ActCount,
) {
  set_time_limit(120s)
  game = unsolved_game(well, seed, acts)
  (terms, chalked) = (game.ledger.terms, chalked_sizes(game))
  (real, rows) = (Deal(terms, well.camels, seed).sizes, slate_rows(game))
  var supposed: SomeSizes = [none, none, none, none], rng = random.new(seed)
  for _ in 0..12 {
    jar = rng.between(1, well.jar_count - 1)
    if chalked[jar] is not none { continue }
    supposed[jar] = match rng.below(4) {
      0 => none
      1 => real[jar]
      else => rng.between(terms.least(jar), terms.most(jar))
    }

    for row in rows {
      beside = row.clue.verdict(terms, supposed).map(verdict => verdict_text(verdict)) else ""
      expect beside == verdict_on_paper(well, clue_text(row.clue), supposed)
      expect beside != "fails" or not agrees(real, supposed)
    }
  }
}

test "the sizes to strike are those that paper would strike, and the game strikes them all" (
  well: Well,
  seed: Int,
  acts: ActCount,
) {
  set_time_limit(120s)
  var game = unsolved_game(well, seed, acts), rng = random.new(seed)
  (terms, rows, clues) = (game.ledger.terms, slate_rows(game), slate_of(game))
  real = Deal(terms, well.camels, seed).sizes
  for _ in 0..4 {
    var supposed = no_sizes, due = List<Guess>()
    for jar in 1..well.jar_count {
      if game.chalked_size(jar) is not none or rng.below(5) == 0 { continue }
      size: Liters = if rng.below(4) == 0 {
        real[jar]
      } else {
        rng.between(terms.least(jar), terms.most(jar))
      }

      supposed[jar] = size
      is_unstruck = well.light == :night and not game.found_wrong.has(Guess { jar, size })
      if is_unstruck and fails_on_paper(well, clues, jar, size) { due.push(Guess { jar, size }) }
    }

    expect sizes_to_strike(game, rows, supposed) == due
    expect game.play(:strike(due)) == :struck(due)
    expect due.all(guess => game.is_struck(guess) and guess.size != real[guess.jar])
  }
}
