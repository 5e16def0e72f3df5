import ./jars { Sizes }
import ./reader { read_sum, reads_true }

test "a known size is written as a number" {
  amount = Amount { times: [-2, 1, -1, 0] }
  expect amount_text(amount, [3, none, none, none]) == "B − C − 6"
  expect amount_text(amount, [3, 13, none, none]) == "7 − C"
  expect amount_text(amount, [3, 13, 5, none]) == "2"
  expect amount_text(Amount {}, [3, none, none, none]) == "0"
}

fn written(times: [Int; 4], outcome: Outcome) -> Text? {
  statement_text(Statement { excess: Amount { times }, outcome }, 3)
}

expect written([2, -1, 0, 0], :ran_dry) == "B > 6"
expect written([-1, 2, -1, 0], :brimmed) == "2B > C + 3"
expect written([0, 1, -1, 0], :both) == "B = C"
expect written([0, 0, 0, 0], :both) is none

expect runs_text([4, 5, 6, 9, 11, 12]) == "4–6, 9, 11–12"
expect runs_text([]) == ""

type Few = Int where -4 <= it <= 4

test "a statement reads as true for just the sizes that it allows" (
  times: [Few; 4],
  outcome: Outcome,
  sizes: Sizes,
) {
  statement = Statement {
    excess: Amount { times: [times[0], times[1], times[2], times[3]] },
    outcome,
  }

  shown = statement_text(statement, sizes[0])
  expect (shown is none) == times[1..].all(count => count == 0)
  text = shown else return
  expect reads_true(text, sizes) == statement.is_true_of(sizes)
}

test "an amount reads as its liters, with a letter for just the sizes that aren't known" (
  times: [Few; 4],
  sizes: Sizes,
  is_known: [Bool; 4],
) {
  amount = Amount { times: [times[0], times[1], times[2], times[3]] }
  known = List.filled_by(4, jar => if jar == 0 or is_known[jar] { some(sizes[jar]) } else { none })
  text = amount_text(amount, known)
  expect read_sum(text, sizes) == amount.liters(sizes)
  for jar, letter in ["A", "B", "C", "D"] {
    expect text.contains(letter) == (known[jar] is none and times[jar] != 0)
  }
}
