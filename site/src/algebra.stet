// Keeps track of the water without knowing any size, and turns a pour into a statement.
import ./jars { Jar, Jars, Move, Outcome, Sizes, max_jars }

// A sum of whole jars. With `times` of [-2, 1, 0, 0], it's the second jar less twice the first.
pub data Amount { times: [Int; max_jars] = [0, 0, 0, 0] }

// Claims use this in place of `liters`, since they'd say nothing of a case in which that overflows.
pub spec fn Amount.value(self, sizes: Sizes) -> Int {
  @times[0] * sizes[0] + @times[1] * sizes[1] + @times[2] * sizes[2] + @times[3] * sizes[3]
}

fn jarful(jar: Jar) -> Amount {
  claim every sizes: Sizes { result.value(sizes) == sizes[jar] }

  var amount = Amount {}
  amount.times[jar] = 1
  amount
}

fn Amount.plus(self, other: Amount) -> Amount {
  claim every sizes: Sizes { result.value(sizes) == @value(sizes) + other.value(sizes) }

  (a, b) = (@times, other.times)
  Amount { times: [a[0] + b[0], a[1] + b[1], a[2] + b[2], a[3] + b[3]] }
}

fn Amount.minus(self, other: Amount) -> Amount {
  claim every sizes: Sizes { result.value(sizes) == @value(sizes) - other.value(sizes) }

  (a, b) = (@times, other.times)
  Amount { times: [a[0] - b[0], a[1] - b[1], a[2] - b[2], a[3] - b[3]] }
}

pub fn Amount.liters(self, sizes: Sizes) -> Int {
  claim result == @value(sizes)

  @times[0] * sizes[0] + @times[1] * sizes[1] + @times[2] * sizes[2] + @times[3] * sizes[3]
}

// `excess` is the water in both jars of a pour, less the size of the receiver. The outcome says
// whether that was below zero, above it or exactly zero.
pub data Statement { excess: Amount, outcome: Outcome }

pub spec fn Statement.holds_for(self, sizes: Sizes) -> Bool {
  excess = @excess.value(sizes)
  @outcome == if excess < 0 { :ran_dry } else if excess > 0 { :brimmed } else { :both }
}

pub fn Statement.is_true_of(self, sizes: Sizes) -> Bool {
  claim result == @holds_for(sizes)

  match @outcome {
    :ran_dry => @excess.liters(sizes) < 0
    :brimmed => @excess.liters(sizes) > 0
    :both => @excess.liters(sizes) == 0
  }
}

// A move, as the player saw it.
pub type Observation = filled(Jar) | emptied(Jar) | poured(from: Jar, to: Jar, outcome: Outcome)

pub fn observe(jars: Jars, move: Move) -> Observation {
  claim result.move() == move

  // What's seen of a pour is what became of its two jars.
  claim if result is :poured(from, to, outcome) and from != to {
    (jars.after(move).water[from] == 0) == (outcome != :brimmed)
      and (jars.after(move).water[to] == jars.sizes[to]) == (outcome != :ran_dry)
  }

  match move {
    :fill(jar) => :filled(jar)
    :empty(jar) => :emptied(jar)
    :pour(from, to) => :poured(from, to, jars.outcome(from, to))
  }
}

pub fn Observation.move(self) -> Move {
  match self {
    :filled(jar) => :fill(jar)
    :emptied(jar) => :empty(jar)
    :poured(from, to, _) => :pour(from, to)
  }
}

// What each jar holds.
pub data Contents { held: [Amount; max_jars] = [Amount {}; max_jars] }

pub spec fn Contents.describes(self, jars: Jars) -> Bool {
  opaque
  every jar in 0..max_jars { @held[jar].value(jars.sizes) == jars.water[jar] }
}

pub fn Contents.statement(self, from: Jar, to: Jar, outcome: Outcome) -> Statement {
  Statement { excess: @held[from].plus(@held[to]).minus(jarful(to)), outcome }
}

pub fn Contents.after(self, seen: Observation) -> Contents {
  var held = @held
  match seen {
    :filled(jar) => held[jar] = jarful(jar)
    :emptied(jar) => held[jar] = Amount {}
    :poured(from, to, outcome) => {
      moved = if outcome == :ran_dry { @held[from] } else { jarful(to).minus(@held[to]) }
      held[from] = if outcome == :brimmed { @held[from].minus(moved) } else { Amount {} }
      held[to] = held[to].plus(moved)
    }
  }

  Contents { held }
}

// A statement is true of exactly those jars whose pour would have ended the same way.
pub proof fn statement_is_exact(
  contents: Contents,
  jars: Jars,
  from: Jar,
  to: Jar,
  outcome: Outcome,
) {
  require contents.describes(jars)
  claim contents.statement(from, to, outcome).holds_for(jars.sizes)
    == (jars.outcome(from, to) == outcome)
}

// The sums go on describing any jars that would have behaved as seen.
pub proof fn contents_follow_water(contents: Contents, jars: Jars, seen: Observation) {
  require contents.describes(jars) and observe(jars, seen.move()) == seen
  claim contents.after(seen).describes(jars.after(seen.move()))
}
