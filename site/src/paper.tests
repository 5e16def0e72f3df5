// A slow, plain model of the slate, written from its rules. Like a player with paper, it goes by
// the ledger's text, and finds things out by trying every number.
import ./jars { Liters, Sizes }
import ./reader { read_sum, reads_true }
import ./route { Well }

// Every set of sizes in the well's range that has the given ones.
pub fn sets_with(well: Well, given: [Liters?]) -> List<Sizes> {
  var sets: List<Sizes> = [[well.smallest, 0, 0, 0]]
  for jar in 1..well.jar_count {
    for sizes in replace(edit sets, []) {
      for size in well.smallest + 1..=well.largest {
        var next = sizes
        next[jar] = size
        if given[jar] is none or given[jar] == size { sets.push(next) }
      }
    }
  }

  sets
}

pub data Written { pour: Int, text: Text }

// `news` is the ledger's lines that aren't "Nothing new", oldest first.
pub fn clues_on_paper(well: Well, news: [Written], chalked: [Liters?]) -> List<Written> {
  sets = sets_with(well, chalked)

  // For each set of sizes, the pours whose lines rule it out and haven't been dropped.
  var objections =
    sets.map(sizes => news.filter(line => not reads_true(line.text, sizes)).map(line => line.pour))
  var clues = List<Written>()
  for line in news {
    if objections.any(pours => pours == [line.pour]) {
      clues.push(Written { pour: line.pour, text: rewritten(line.text, chalked) })
    } else {
      for edit pours in objections { pours.retain(pour => pour != line.pour) }
    }
  }

  clues
}

// What goes beside a clue, which may be nothing.
pub fn verdict_on_paper(well: Well, clue: Str, supposed: [Liters?]) -> Text {
  if not [1, 2, 3].any(jar => supposed[jar] is not none and clue.contains(letters[jar])) {
    return ""
  }

  truths = sets_with(well, supposed).map(sizes => reads_true(clue, sizes))
  if not truths.has(false) { return "holds" }
  if not truths.has(true) { "fails" } else { rewritten(clue, supposed) }
}

// Whether one of the clues would have "fails" beside it, with just this size supposed.
pub fn fails_on_paper(well: Well, clues: [Written], jar: Int, size: Liters) -> Bool {
  supposed = List.filled_by(4, other => if other == jar { some(size) } else { none })
  clues.any(clue => verdict_on_paper(well, clue.text, supposed) == "fails")
}

const letters: List<Text> = ["A", "B", "C", "D"]

// How far the left side is above the right.
fn lead(text: Str, sizes: Sizes) -> Int {
  (left, some(right)) = text.cut_text(" {relation_in(text)} ") else panic("it has two sides")
  read_sum(left, sizes) - read_sum(right, sizes)
}

fn relation_in(text: Str) -> Text {
  if text.contains("<") { "<" } else if text.contains(">") { ">" } else { "=" }
}

fn fits(left_lead: Int, relation: Str) -> Bool {
  relation == if left_lead < 0 { "<" } else if left_lead > 0 { ">" } else { "=" }
}

fn rewritten(text: Str, given: [Liters?]) -> Text {
  base: Sizes = [0, given[1] else 0, given[2] else 0, given[3] else 0]
  (relation, number) = (relation_in(text), lead(text, base))
  var times = [0, 0, 0, 0]
  for jar in 1..4 {
    var raised = copy base
    raised[jar] = 1
    if given[jar] is none { times[jar] = lead(text, raised) - number }
  }

  var factor = times.sum(count => count.abs())
  while times.any(count => count % factor != 0) { factor -= 1 }

  // The new number is the one with which the same totals of the letters fit.
  reach = number.abs() + 2
  tries = List.filled_by(2 * reach + 1, at => at - reach)
  rounded = tries.first_where(
    tried => tries.all(
      total => fits(total + tried, relation) == fits(factor * total + number, relation)
    )
  ) else panic("some number fits")

  var left = List<Text>(), right = List<Text>()
  for jar, count in times {
    term = if count.abs() == factor {
      "{letters[jar]}"
    } else {
      "{count.abs() / factor}{letters[jar]}"
    }

    if count > 0 { left.push(term) } else if count < 0 { right.push(term) }
  }

  is_turned = left.is_empty()
  if rounded > 0 { left.push("{rounded}") } else if rounded < 0 { right.push("{-rounded}") }
  if not is_turned { return "{left.join(" + ")} {relation} {right.join(" + ")}" }
  opposite = match relation {
    "<" => ">"
    ">" => "<"
    else => "="
  }

  "{right.join(" + ")} {opposite} {left.join(" + ")}"
}
