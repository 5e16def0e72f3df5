// Writes the ledger's algebra as a person would, with a letter for each size that isn't known.
import ./algebra { Amount, Statement }
import ./clue { Clue, Verdict, no_sizes }
import ./jars { Liters, Outcome }
import ./names { glaze }

// An amount, split into the unknown jars that are added, those that are taken away, and a number.
data Parts { added: List<Text> = [], taken: List<Text> = [], number: Int = 0 }

fn split(amount: Amount, known: [Liters?]) -> Parts {
  var parts = Parts {}
  for jar, times in amount.times {
    if known[jar] is some(size) {
      parts.number += times * size
    } else if times != 0 {
      edit side = if times > 0 { parts.added } else { parts.taken }
      side.push(
        if times.abs() == 1 { "{glaze(jar).letter}" } else { "{times.abs()}{glaze(jar).letter}" }
      )
    }
  }

  parts
}

fn Parts.positive(self) -> List<Text> {
  if @number > 0 { @added + ["{@number}"] } else { @added }
}

fn Parts.negative(self) -> List<Text> {
  if @number < 0 { @taken + ["{-@number}"] } else { @taken }
}

fn sum_text(terms: [Text]) -> Text {
  if terms.is_empty() { "0" } else { terms.join(" + ") }
}

// Gives text such as "B − 3".
pub fn amount_text(amount: Amount, known: [Liters?]) -> Text {
  parts = split(amount, known)
  sum_text(parts.positive()) + parts.negative().map(term => " − {term}").join("")
}

table sign(outcome: Outcome, is_reversed: Bool) -> Str {
  :both    | _     => "="
  :ran_dry | false => "<"
  :ran_dry | true  => ">"
  :brimmed | false => ">"
  :brimmed | true  => "<"
}

// Gives text such as "B > 6", or none for a statement that's about no unknown jar.
pub fn statement_text(statement: Statement, smallest: Liters) -> Text? {
  comparison_text(split(statement.excess, [smallest, none, none, none]), statement.outcome)
}

// The same for a clue. One that has no letters is plainly true or false, so the slate never shows
// it.
pub fn clue_text(clue: Clue) -> Text {
  parts = Parts { ..split(clue.letters, no_sizes), number: clue.number }
  comparison_text(parts, clue.outcome) else panic("a clue that's shown has a letter")
}

pub fn verdict_text(verdict: Verdict) -> Text {
  match verdict {
    :holding => "holds"
    :failing => "fails"
    :leaving(rest) => clue_text(rest)
  }
}

fn comparison_text(parts: Parts, outcome: Outcome) -> Text? {
  (left, right) = (sum_text(parts.positive()), sum_text(parts.negative()))
  if not parts.added.is_empty() { return "{left} {sign(outcome, false)} {right}" }
  if not parts.taken.is_empty() { return "{right} {sign(outcome, true)} {left}" }
  none
}

// Shortens ascending sizes to text such as "4–6, 9".
pub fn runs_text(sizes: [Liters]) -> Text {
  var runs = List<Text>(), start = 0
  for at, size in sizes {
    if at + 1 < sizes.size and sizes[at + 1] == size + 1 { continue }
    runs.push(if at == start { "{size}" } else { "{sizes[start]}–{size}" })
    start = at + 1
  }

  runs.join(", ")
}
