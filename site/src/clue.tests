import ./notation { clue_text, verdict_text }
import ./reader { reads_true }

// Amber takes 3.
fn written(times: [Int; 4], outcome: Outcome, blue: Liters? = none) -> Text {
  clue_text(Clue(Statement { excess: Amount { times }, outcome }, [3, blue, none, none]))
}

test "a clue is divided through, and rounded so that the same whole numbers fit" {
  expect written([-5, 2, 0, 0], :brimmed) == "B > 7"
  expect written([-5, 2, 0, 0], :ran_dry) == "B < 8"
  expect written([5, -2, 0, 0], :ran_dry) == "B > 7"
  expect written([5, -2, 0, 0], :brimmed) == "B < 8"
  expect written([-4, 2, 0, 0], :brimmed) == "B > 6"
  expect written([-4, 2, 0, 0], :ran_dry) == "B < 6"
  expect written([-2, 2, -2, 0], :both) == "B = C + 3"
  expect written([1, 4, 2, -6], :brimmed) == "2B + C + 2 > 3D"
  expect written([1, 2, 0, -3], :brimmed) == "2B + 3 > 3D"
}

test "a number that's rounded to nothing is left out" {
  expect written([1, 4, 0, -4], :ran_dry) == "B < D"
}

test "a chalked size joins the number, and the clue is turned round if that empties its left" {
  expect written([-1, 1, -1, 0], :brimmed, blue: 11) == "C < 8"
  expect written([-1, 1, 1, -1], :ran_dry, blue: 11) == "C + 8 < D"
  expect written([1, -1, 1, -1], :ran_dry, blue: 11) == "C < D + 8"
  expect written([0, 1, 0, -2], :ran_dry, blue: 11) == "D > 5"
}

// Amber takes 3, and each of the others from 4 to 10.
fn judged(times: [Int; 4], outcome: Outcome, blue: Liters) -> Text? {
  clue = Clue(Statement { excess: Amount { times }, outcome }, [3, none, none, none])
  terms = Terms { jar_count: 4, smallest: 3, largest: 10 }
  verdict_text(try clue.verdict(terms, [none, blue, none, none]))
}

test "a clue is judged against the whole range, up to its very ends" {
  expect judged([0, 1, -1, 0], :brimmed, 4) == "fails"
  expect judged([0, 1, -1, 0], :brimmed, 5) == "C < 5"
  expect judged([1, 1, -1, 0], :brimmed, 7) == "C < 10"
  expect judged([1, 1, -1, 0], :brimmed, 8) == "holds"
  expect judged([0, 0, -1, 1], :brimmed, 8) is none
}

test "an equation fails if only a fraction would fit" {
  expect judged([1, 1, -2, 0], :both, 7) == "C = 5"
  expect judged([1, 1, -2, 0], :both, 8) == "fails"
}

type Few = Int where -6 <= it <= 6

test "a clue reads as true for just the sizes that its statement allows" (
  times: [Few; 4],
  outcome: Outcome,
  sizes: Sizes,
  is_blue_chalked: Bool,
) {
  statement = Statement {
    excess: Amount { times: [times[0], times[1], times[2], times[3]] },
    outcome,
  }

  blue = if is_blue_chalked { some(sizes[1]) } else { none }
  clue = Clue(statement, [sizes[0], blue, none, none])
  for coral in 0..=jars.max_liters {
    tried: Sizes = [sizes[0], sizes[1], coral, sizes[3]]
    expect clue.is_true_of(tried) == statement.is_true_of(tried)
    if clue.letters != Amount {} {
      expect reads_true(clue_text(clue), tried) == statement.is_true_of(tried)
    }
  }
}
