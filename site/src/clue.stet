// A statement as the slate has it: with some sizes put in, and in its lowest terms.
import ./algebra { Amount, Statement }
import ./jars { Liters, Outcome, Sizes, max_jars }
import ./terms { Terms }

// A size for some of the jars, such as those that are chalked or those that are supposed.
pub type SomeSizes = [Liters?; max_jars]
pub const no_sizes: SomeSizes = [none, none, none, none]

pub fn agrees(sizes: Sizes, given: SomeSizes) -> Bool {
  claim result == every jar in 0..max_jars { given[jar] is none or given[jar] == sizes[jar] }

  for jar, size in sizes {
    if given[jar] is some(other) and other != size { return false }
  }

  true
}

pub fn sets_in_range(terms: Terms, given: SomeSizes) -> List<Sizes> {
  claim every sizes: Sizes {
    result.has(sizes) == (terms.allows(sizes) and agrees(sizes, given))
  }

  terms.every_set().filter(sizes => agrees(sizes, given))
}

// As in a Statement, the outcome says whether `letters` plus `number` is below zero, above it or
// exactly zero.
pub data Clue { letters: Amount, number: Int, outcome: Outcome }

pub spec fn Clue.holds_for(self, sizes: Sizes) -> Bool {
  total = @letters.value(sizes) + @number
  @outcome == if total < 0 { :ran_dry } else if total > 0 { :brimmed } else { :both }
}

pub fn Clue.is_true_of(self, sizes: Sizes) -> Bool {
  claim result == @holds_for(sizes)

  total = @letters.liters(sizes) + @number
  match @outcome {
    :ran_dry => total < 0
    :brimmed => total > 0
    :both => total == 0
  }
}

pub fn Clue.new(statement: Statement, chalked: SomeSizes) -> Clue {
  claim every sizes: Sizes {
    if agrees(sizes, chalked) { result.holds_for(sizes) == statement.holds_for(sizes) }
  }

  Clue { letters: statement.excess, number: 0, outcome: statement.outcome }.put_in(chalked)
    .reduced()
}

fn Clue.put_in(self, given: SomeSizes) -> Clue {
  claim every sizes: Sizes {
    if agrees(sizes, given) { result.holds_for(sizes) == @holds_for(sizes) }
  }

  claim every jar, times in result.letters.times {
    times == if given[jar] is none { @letters.times[jar] } else { 0 }
  }

  var clue = self
  for jar in 0..max_jars {
    size = given[jar] else continue
    clue.number += @letters.times[jar] * size
    clue.letters.times[jar] = 0
  }

  clue
}

// Divides by the greatest factor that the letters share.
fn Clue.reduced(self) -> Clue {
  // However it's rounded, just the same whole numbers fit.
  claim every sizes: Sizes { result.holds_for(sizes) == @holds_for(sizes) }

  [a, b, c, d] = @letters.times
  factor = a.gcd(b).gcd(c).gcd(d)

  // No whole number fits 2B = 15, and any rounding would let one.
  if factor == 0 or (@outcome == :both and @number % factor != 0) { return self }
  letters = Amount { times: [a / factor, b / factor, c / factor, d / factor] }
  number = if @outcome == :brimmed { @number.ceil_div(factor) } else { @number.floor_div(factor) }
  divided = Clue { letters, number, outcome: @outcome }
  proof gcd_divides_all(a, b, c, d)
  prove every sizes: Sizes { divided.holds_for(sizes) == @holds_for(sizes) } by {
    prove @letters.value(sizes) == factor * letters.value(sizes)
    rounding_keeps_the_sign(letters.value(sizes), @number, factor, number)
  }

  divided
}

proof fn gcd_divides_all(a: Int, b: Int, c: Int, d: Int) {
  require min(min(a, b), min(c, d)) > Int.min_value()

  spec factor = a.gcd(b).gcd(c).gcd(d)
  claim factor == 0 or (a % factor == 0 and b % factor == 0 and c % factor == 0 and d % factor == 0)
}

proof fn rounding_keeps_the_sign(total: Int, number: Int, factor: Int, rounded: Int) {
  require factor > 0
  claim if rounded * factor <= number < (rounded + 1) * factor {
    (total + rounded < 0) == (factor * total + number < 0)
  }

  claim if (rounded - 1) * factor < number <= rounded * factor {
    (total + rounded > 0) == (factor * total + number > 0)
  }
}

pub type Verdict = holding | failing | leaving(Clue)

// What comes of this clue alone, if the supposed sizes are right.
pub fn Clue.verdict(self, terms: Terms, supposed: SomeSizes) -> Verdict? {
  claim (result is none)
    == every jar in 0..max_jars { supposed[jar] is none or @letters.times[jar] == 0 }

  spec can_hold = any sizes: Sizes {
    terms.allows(sizes) and agrees(sizes, supposed) and @holds_for(sizes)
  }

  spec can_fail = any sizes: Sizes {
    terms.allows(sizes) and agrees(sizes, supposed) and not @holds_for(sizes)
  }

  claim match result {
    none => true
    some(:holding) => can_hold and not can_fail
    some(:failing) => not can_hold
    some(:leaving(_)) => can_hold and can_fail
  }

  claim if result is some(:leaving(rest)) {
    every sizes: Sizes {
      if agrees(sizes, supposed) { rest.holds_for(sizes) == @holds_for(sizes) }
    }
  }

  left = @put_in(supposed)
  if left.letters == @letters { return none }
  sets = sets_in_range(terms, supposed)
  if not sets.any(sizes => @is_true_of(sizes)) { return :failing }
  if sets.all(sizes => @is_true_of(sizes)) { :holding } else { :leaving(left.reduced()) }
}
