// Works out written sums and statements as a reader would.
import ./jars { Sizes }

pub fn reads_true(text: Str, sizes: Sizes) -> Bool {
  for relation in ["<", "=", ">"] {
    (before, some(after)) = text.cut_text(" {relation} ") else continue
    (left, right) = (read_sum(before, sizes), read_sum(after, sizes))
    return relation == if left < right { "<" } else if left > right { ">" } else { "=" }
  }

  panic("not a statement")
}

pub fn read_sum(text: Str, sizes: Sizes) -> Int {
  var total = 0, sign = 1
  for word in text.split(' ') {
    match word {
      "+" => sign = 1
      "−" => sign = -1
      else => total += sign * read_term(word, sizes)
    }
  }

  total
}

fn read_term(word: Str, sizes: Sizes) -> Int {
  for at, letter in ["B", "C", "D"] {
    if word.strip_suffix(letter) is some(count) { return (count.to_int() else 1) * sizes[at + 1] }
  }

  word.to_int() else panic("not a term")
}
