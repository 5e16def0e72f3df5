import ./jars { Sizes }

test "a known size is written as a number" {
  amount = Amount { times: [-2, 1, -1, 0] }
  expect amount_text(amount, [3, none, none, none]) == "B − C − 6"
  expect amount_text(amount, [3, 13, none, none]) == "7 − C"
  expect amount_text(amount, [3, 13, 5, none]) == "2"
  expect amount_text(Amount {}, [3, none, none, none]) == "0"
}

fn written(times: [Int; 4], outcome: Outcome) -> Text? {
  statement_text(Statement { excess: Amount { times }, outcome }, 3)
}

expect written([2, -1, 0, 0], :ran_dry) == "B > 6"
expect written([-1, 2, -1, 0], :brimmed) == "2B > C + 3"
expect written([0, 1, -1, 0], :both) == "B = C"
expect written([0, 0, 0, 0], :both) is none

expect runs_text([4, 5, 6, 9, 11, 12]) == "4–6, 9, 11–12"
expect runs_text([]) == ""

// Works out a written statement as a reader would.
fn reads_true(text: Str, sizes: Sizes) -> Bool {
  var sides = [0, 0], relation = ""
  for word in text.split(' ') {
    if word is "<" | "=" | ">" {
      relation = word
    } else if word != "+" {
      sides[if relation.is_empty() { 0 } else { 1 }] += read_term(word, sizes)
    }
  }

  relation == if sides[0] < sides[1] { "<" } else if sides[0] > sides[1] { ">" } else { "=" }
}

fn read_term(word: Str, sizes: Sizes) -> Int {
  for at, letter in ["B", "C", "D"] {
    if word.strip_suffix(letter) is some(count) { return (count.to_int() else 1) * sizes[at + 1] }
  }

  word.to_int() else panic("not a term")
}

type Few = Int where -4 <= it <= 4

test "a statement reads as true for just the sizes that it allows" (
  times: [Few; 4],
  outcome: Outcome,
  sizes: Sizes,
) {
  statement = Statement {
    excess: Amount { times: [times[0], times[1], times[2], times[3]] },
    outcome,
  }

  text = statement_text(statement, sizes[0]) else return
  expect reads_true(text, sizes) == statement.is_true_of(sizes)
}
