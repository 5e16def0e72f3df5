// What follows from the pours so far. The ledger is never shown the jars' real sizes.
import ./algebra { Contents, Observation, Statement, observe }
import ./jars { Jar, Jars, Liters, Sizes }
import ./terms { Terms }

// Jars of these sizes, after the moves that were seen.
pub spec fn replay(sizes: Sizes, seen: [Observation]) -> Jars {
  claim result.sizes == sizes

  latest = seen.last() else return Jars(sizes)
  replay(sizes, seen[..seen.size - 1]).after(latest.move())
}

// Whether every pour would have ended as it did, had the jars been of these sizes.
pub spec fn explains(sizes: Sizes, seen: [Observation]) -> Bool {
  latest = seen.last() else return true
  earlier = seen[..seen.size - 1]
  explains(sizes, earlier) and observe(replay(sizes, earlier), latest.move()) == latest
}

proof fn one_more(seen: [Observation], latest: Observation) {
  claim every sizes: Sizes {
    replay(sizes, seen + [latest]) == replay(sizes, seen).after(latest.move())
  }

  claim every sizes: Sizes {
    explains(sizes, seen + [latest])
      == (explains(sizes, seen) and observe(replay(sizes, seen), latest.move()) == latest)
  }
}

pub data Guess { jar: Jar, size: Liters }

// The record of one pour. It can be news and yet strike no size, as when it only relates two jars.
pub data Line { from: Jar, to: Jar, statement: Statement, is_news: Bool, struck: List<Guess> }

pub type Ledger {
  pub readonly terms: Terms,
  pub readonly seen: List<Observation> = [],
  pub readonly lines: List<Line> = [],
  pub readonly contents: Contents = Contents {},
  pub readonly possible: List<Sizes>,
}
  // A set of sizes is ruled out when it contradicts an observed pour, and only then.
  claim every sizes: Sizes {
    @possible.has(sizes) == (@terms.allows(sizes) and explains(sizes, @seen))
  }
  claim every sizes in @possible { @contents.describes(replay(sizes, @seen)) }

pub fn Ledger.new(terms: Terms) -> Ledger { Ledger { terms, possible: terms.every_set() } }

pub fn Ledger.record(edit self, observation: Observation) {
  claim @seen == old @seen + [observation] and @terms == old @terms

  :poured(from, to, outcome) = observation else return @narrow(observation)
  statement = @contents.statement(from, to, outcome)
  (open_before, count_before) = (@open_guesses(), @possible.size)
  @narrow(observation)
  struck = open_before.filter(guess => not @can_be(guess.jar, guess.size))
  @lines.push(Line { from, to, statement, is_news: @possible.size < count_before, struck })
}

fn Ledger.narrow(edit self, observation: Observation) {
  claim @seen == old @seen + [observation] and @terms == old @terms

  spec seen = @seen + [observation]
  proof one_more(@seen, observation)

  if observation is :poured(from, to, outcome) {
    statement = @contents.statement(from, to, outcome)
    prove every sizes in @possible { statement.holds_for(sizes) == explains(sizes, seen) } by {
      algebra.statement_is_exact(@contents, replay(sizes, @seen), from, to, outcome)
    }

    @possible.retain(sizes => statement.is_true_of(sizes))
  }

  contents = @contents.after(observation)
  prove every sizes: Sizes {
    @possible.has(sizes) == (old @possible.has(sizes) and explains(sizes, seen))
  }

  prove every sizes in @possible { contents.describes(replay(sizes, seen)) } by {
    algebra.contents_follow_water(@contents, replay(sizes, @seen), observation)
  }

  @contents = contents
  @seen.push(observation)
}

pub fn Ledger.can_be(self, jar: Jar, size: Liters) -> Bool {
  claim result == any sizes: Sizes {
    sizes[jar] == size and @terms.allows(sizes) and explains(sizes, @seen)
  }

  @possible.any(sizes => sizes[jar] == size)
}

fn Ledger.open_guesses(self) -> List<Guess> {
  var guesses = List<Guess>()
  for jar in 1..@terms.jar_count {
    for size in @terms.choices(jar) {
      if @can_be(jar, size) { guesses.push(Guess { jar, size }) }
    }
  }

  guesses
}

// The jar's size, once the pours leave just one.
pub fn Ledger.proven_size(self, jar: Jar) -> Liters? {
  claim if result is some(size) {
    every sizes in @possible { sizes[jar] == size }
  }

  size = (try @possible.first())[jar]
  if @possible.all(sizes => sizes[jar] == size) { size } else { none }
}

// The number, from 1, of the line that ruled this size out.
pub fn Ledger.line_against(self, guess: Guess) -> Int? {
  (try @lines.find_where(line => line.struck.has(guess))) + 1
}
