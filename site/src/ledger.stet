// What follows from the pours so far. The ledger is never shown the jars' real sizes.
import ./algebra { Contents, Observation, Statement, observe }
import ./jars { Jar, Jars, Liters, Sizes }
import ./terms { Terms }

// Jars of these sizes, after the moves that were seen.
pub spec fn replay(sizes: Sizes, seen: [Observation]) -> Jars {
  claim result.sizes == sizes

  latest = seen.last() else return Jars(sizes)
  replay(sizes, seen[..seen.size - 1]).after(latest.move())
}

// Whether every pour would have ended as it did, had the jars been of these sizes.
pub spec fn explains(sizes: Sizes, seen: [Observation]) -> Bool {
  latest = seen.last() else return true
  earlier = seen[..seen.size - 1]
  explains(sizes, earlier) and observe(replay(sizes, earlier), latest.move()) == latest
}

proof fn one_more(seen: [Observation], latest: Observation) {
  claim every sizes: Sizes {
    replay(sizes, seen + [latest]) == replay(sizes, seen).after(latest.move())
  }

  claim every sizes: Sizes {
    explains(sizes, seen + [latest])
      == (explains(sizes, seen) and observe(replay(sizes, seen), latest.move()) == latest)
  }
}

pub data Guess { jar: Jar, size: Liters }

// The record of one pour. It can be news and yet strike no size, as when it only relates two jars.
pub data Line { from: Jar, to: Jar, statement: Statement, is_news: Bool, struck: List<Guess> }

pub spec fn Line.is_true_of(self, sizes: Sizes) -> Bool {
  @statement.holds_for(sizes) and every guess in @struck { sizes[guess.jar] != guess.size }
}

pub type Ledger {
  pub readonly terms: Terms,
  pub readonly seen: List<Observation> = [],
  pub readonly lines: List<Line> = [],
  pub readonly contents: Contents = Contents {},
  pub readonly possible: List<Sizes>,
}
  // A set of sizes is ruled out when it contradicts an observed pour, and only then.
  claim every sizes: Sizes {
    @possible.has(sizes) == (@terms.allows(sizes) and explains(sizes, @seen))
  }
  claim every sizes in @possible { @contents.describes(replay(sizes, @seen)) }
  // No line is false of any jars that could be the real ones, or strikes one of their sizes.
  claim every line in @lines {
    every sizes in @possible { line.is_true_of(sizes) }
  }

pub fn Ledger.new(terms: Terms) -> Ledger {
  claim result.terms == terms and result.seen.is_empty() and result.lines.is_empty()
  claim result.has_a_line_for_each_loss()
  claim result.has_news_for_each_loss()

  possible = terms.every_set()
  prove every size: Liters {
    if terms.smallest < size <= terms.largest { possible.has(all_alike(terms, size)) }
  }

  Ledger { terms, possible }
}

spec fn all_alike(terms: Terms, size: Liters) -> Sizes {
  [
    terms.smallest,
    size,
    if terms.jar_count > 2 { size } else { 0 },
    if terms.jar_count > 3 { size } else { 0 },
  ]
}

pub spec fn Ledger.leaves_open(self, guess: Guess) -> Bool {
  any sizes in @possible { sizes[guess.jar] == guess.size }
}

// Whether the pours leave no other size for this jar.
pub spec fn Ledger.proves(self, guess: Guess) -> Bool {
  every sizes in @possible { sizes[guess.jar] == guess.size }
}

// Whether each size that's been ruled out was struck by some line, which the page can then name.
pub spec fn Ledger.has_a_line_for_each_loss(self) -> Bool {
  every guess: Guess {
    if 1 <= guess.jar < @terms.jar_count and @terms.smallest < guess.size <= @terms.largest {
      @leaves_open(guess) or any line in @lines { line.struck.has(guess) }
    }
  }
}

// Whether each set of sizes that's been ruled out is false of some line that was news. The slate
// relies on that to leave the other lines out.
pub spec fn Ledger.has_news_for_each_loss(self) -> Bool {
  every sizes: Sizes {
    if @terms.allows(sizes) and not @possible.has(sizes) {
      any line in @lines { line.is_news and not line.statement.holds_for(sizes) }
    }
  }
}

// Whether this line says just what the ledger learned between `before` and `after`.
spec fn Line.accounts_for(self, before: Ledger, after: Ledger) -> Bool {
  (every sizes in before.possible { @statement.holds_for(sizes) == after.possible.has(sizes) })
    and @is_news == (any sizes in before.possible { not after.possible.has(sizes) })
    and every guess: Guess {
      @struck.has(guess)
        == (1 <= guess.jar < before.terms.jar_count
          and before.leaves_open(guess)
          and not after.leaves_open(guess))
    }
}

// Whether this is the ledger `before`, with one more move recorded. A pour adds one line, which
// names its jars and its outcome, and no line is ever changed.
pub spec fn Ledger.follows(self, before: Ledger, observation: Observation) -> Bool {
  if @terms != before.terms or @seen != before.seen + [observation] { return false }
  :poured(from, to, outcome) = observation else return @lines == before.lines
  line = @lines.last() else return false
  @lines == before.lines + [line]
    and (line.from, line.to, line.statement.outcome) == (from, to, outcome)
    and line.accounts_for(before, self)
}

pub fn Ledger.record(edit self, observation: Observation) {
  claim @seen == old @seen + [observation] and @terms == old @terms
  claim @follows(old self, observation)
  claim every sizes in @possible { old @possible.has(sizes) }
  claim if (old self).has_a_line_for_each_loss() { @has_a_line_for_each_loss() }
  claim if (old self).has_news_for_each_loss() { @has_news_for_each_loss() }

  :poured(from, to, outcome) = observation else return @narrow(observation)
  statement = @contents.statement(from, to, outcome)
  (open_before, count_before) = (@open_guesses(), @possible.size)
  @narrow(observation)
  struck = open_before.filter(guess => not @can_be(guess.jar, guess.size))
  @lines.push(Line { from, to, statement, is_news: @possible.size < count_before, struck })
}

fn Ledger.narrow(edit self, observation: Observation) {
  claim @seen == old @seen + [observation] and @terms == old @terms
  claim @lines == old @lines
  claim if observation is :poured(from, to, outcome) {
    statement = (old @contents).statement(from, to, outcome)
    @possible == (old @possible).filter(sizes => statement.holds_for(sizes))
  } else {
    @possible == old @possible
  }

  spec seen = @seen + [observation]
  proof one_more(@seen, observation)

  if observation is :poured(from, to, outcome) {
    statement = @contents.statement(from, to, outcome)
    prove every sizes in @possible { statement.holds_for(sizes) == explains(sizes, seen) } by {
      algebra.statement_is_exact(@contents, replay(sizes, @seen), from, to, outcome)
    }

    @possible.retain(sizes => statement.is_true_of(sizes))
  }

  contents = @contents.after(observation)
  prove every sizes: Sizes {
    @possible.has(sizes) == (old @possible.has(sizes) and explains(sizes, seen))
  }

  prove every sizes in @possible { contents.describes(replay(sizes, seen)) } by {
    algebra.contents_follow_water(@contents, replay(sizes, @seen), observation)
  }

  @contents = contents
  @seen.push(observation)
}

pub fn Ledger.can_be(self, jar: Jar, size: Liters) -> Bool {
  claim result == any sizes: Sizes {
    sizes[jar] == size and @terms.allows(sizes) and explains(sizes, @seen)
  }

  claim result == @leaves_open(Guess { jar, size })

  @possible.any(sizes => sizes[jar] == size)
}

fn Ledger.open_guesses(self) -> List<Guess> {
  claim every guess: Guess {
    result.has(guess) == (1 <= guess.jar < @terms.jar_count and @leaves_open(guess))
  }

  var guesses = List<Guess>()
  for jar in 1..@terms.jar_count {
    choices = @terms.choices(jar)
    for at, size in choices {
      invariant every guess: Guess {
        guesses.has(guess)
          == (@leaves_open(guess)
            and (1 <= guess.jar < jar or (guess.jar == jar and choices[..at].has(guess.size))))
      }

      if @can_be(jar, size) { guesses.push(Guess { jar, size }) }
    }
  }

  guesses
}

// The jar's size, once the pours leave just one.
pub fn Ledger.proven_size(self, jar: Jar) -> Liters? {
  claim if result is some(size) {
    every sizes in @possible { sizes[jar] == size }
  }

  claim if result is none {
    every sizes in @possible {
      any other in @possible { other[jar] != sizes[jar] }
    }
  }

  size = (try @possible.first())[jar]
  if @possible.all(sizes => sizes[jar] == size) { size } else { none }
}

// The number, from 1, of the line that ruled this size out.
pub fn Ledger.line_against(self, guess: Guess) -> Int? {
  claim match result {
    some(number) => 1 <= number <= @lines.size and @lines[number - 1].struck.has(guess)
    none => every line in @lines { not line.struck.has(guess) }
  }

  (try @lines.find_where(line => line.struck.has(guess))) + 1
}
