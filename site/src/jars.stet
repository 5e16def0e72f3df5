// What water does when jars are filled, emptied and poured.

pub const max_jars = 4
pub const max_liters = 20

pub type Liters = Int where 0 <= it <= max_liters

// A jar is known by its place in the row, and the smallest comes first.
pub type Jar = Int where 0 <= it < max_jars

// A place that was dealt no jar has the size 0.
pub type Sizes = [Liters; max_jars]

pub type Move = fill(Jar) | empty(Jar) | pour(from: Jar, to: Jar)

// All that a player learns from a pour.
pub type Outcome = ran_dry | brimmed | both

pub type Jars { pub readonly sizes: Sizes, pub readonly water: [Liters; max_jars] }
  claim every jar in 0..max_jars { @water[jar] <= @sizes[jar] }

pub fn Jars.new(sizes: Sizes) -> Jars {
  claim result.sizes == sizes and result.water.sum() == 0

  Jars { sizes, water: [0, 0, 0, 0] }
}

pub fn Jars.is_empty(self, jar: Jar) -> Bool { @water[jar] == 0 }
pub fn Jars.is_full(self, jar: Jar) -> Bool { @water[jar] == @sizes[jar] }

pub fn Jars.after(self, move: Move) -> Jars {
  claim result.sizes == @sizes

  // A pour never creates or loses water.
  claim if move is :pour(_, _) { result.water.sum() == @water.sum() }

  // A move touches only the jars that it names.
  claim every each, liters in result.water {
    match move {
      :fill(jar) => liters == if each == jar { @sizes[each] } else { @water[each] }
      :empty(jar) => liters == if each == jar { 0 } else { @water[each] }
      :pour(from, to) => each == from or each == to or liters == @water[each]
    }
  }

  var water = @water
  match move {
    :fill(jar) => water[jar] = @sizes[jar]
    :empty(jar) => water[jar] = 0
    :pour(from, to) => {
      moved = min(water[from], @sizes[to] - water[to])
      water[from] -= moved
      water[to] += moved
    }
  }

  Jars { sizes: @sizes, water }
}

// How a pour would end. `observe`, in algebra.stet, claims that this is what becomes of the jars.
pub fn Jars.outcome(self, from: Jar, to: Jar) -> Outcome {
  room = @sizes[to] - @water[to]
  if @water[from] < room { :ran_dry } else if @water[from] > room { :brimmed } else { :both }
}

// Whether any water would move.
pub fn Jars.is_changed_by(self, move: Move) -> Bool {
  claim result == (@after(move) != self)

  match move {
    :fill(jar) => not @is_full(jar)
    :empty(jar) => not @is_empty(jar)
    :pour(from, to) => from != to and not @is_empty(from) and not @is_full(to)
  }
}
