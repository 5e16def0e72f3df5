import ./jars { Move }

const two_jars = Terms { jar_count: 2, smallest: 3, largest: 9 }
const three_jars = Terms { jar_count: 3, smallest: 3, largest: 7 }
const four_jars = Terms { jar_count: 4, smallest: 3, largest: 7 }

fn ledger_after(terms: Terms, sizes: Sizes, moves: [Move]) -> Ledger {
  var ledger = Ledger(terms), jars = Jars(sizes)
  for move in moves {
    if not jars.is_changed_by(move) { continue }
    ledger.record(observe(jars, move))
    jars = jars.after(move)
  }

  ledger
}

fn open_sizes(ledger: Ledger, jar: Jar) -> List<Liters> {
  ledger.terms.choices(jar).filter(size => ledger.can_be(jar, size))
}

test "at first, only the smallest jar is known" {
  ledger = Ledger(three_jars)
  expect ledger.possible.size == 16 and open_sizes(ledger, 2) == [4, 5, 6, 7]
  expect ledger.proven_size(0) == 3 and ledger.proven_size(1) is none
}

test "each size is struck by the first pour that it contradicts" {
  ledger = ledger_after(
    two_jars,
    [3, 7, 0, 0],
    [:fill(0), :pour(0, 1), :fill(0), :pour(0, 1), :fill(0), :pour(0, 1)],
  )
  expect open_sizes(ledger, 1) == [7, 8]
  expect ledger.lines.map(line => line.is_news) == [false, true, true]
  against = two_jars.choices(1).map(size => ledger.line_against(Guess { jar: 1, size }) else 0)
  expect against == [2, 2, 2, 0, 0, 3]
}

test "a tie proves a size" {
  ledger = ledger_after(two_jars, [3, 6, 0, 0], [:fill(0), :pour(0, 1), :fill(0), :pour(0, 1)])
  expect ledger.proven_size(1) == 6
}

test "two jars that turn out equal are news, though no size is struck" {
  ledger = ledger_after(three_jars, [3, 5, 5, 0], [:fill(1), :pour(1, 2)])
  expect ledger.possible.size == 4
  expect ledger.lines[0].is_news and ledger.lines[0].struck.is_empty()
}

test "a pour between any two of four jars is written as a comparison of just those two" {
  (from, to) = (each(0..4), each(0..4))
  if from == to { return }
  sizes: Sizes = each([3, 4, 5, 6], [3, 6, 5, 4], [3, 5, 5, 5])
  [line] = ledger_after(four_jars, sizes, [:fill(from), :pour(from, to)]).lines
    else panic("one pour makes one line")
  expect (line.from, line.to) == (from, to)
  for other in four_jars.every_set() {
    is_alike = (other[from] - other[to]).clamp(-1, 1) == (sizes[from] - sizes[to]).clamp(-1, 1)
    expect line.statement.is_true_of(other) == is_alike
  }
}

type Unknown = Int where 4 <= it <= 7

// The page refuses a move that would shift no water, and that mustn't give a size away.
test "whether a jar is empty or full is never a secret" (
  b: Unknown,
  c: Unknown,
  moves: List<Move>,
) {
  ledger = ledger_after(three_jars, [3, b, c, 0], moves)
  for jar, held in ledger.contents.held {
    states =
      ledger.possible.map(sizes => (held.liters(sizes) == 0, held.liters(sizes) == sizes[jar]))
    expect Set.of(states).size == 1
  }
}
