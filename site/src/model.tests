// A slow, plain model of a game, written from the rules. It shares only types with the real code,
// and has no algebra: it just makes each move with every set of jars.
import ./game { Act }
import ./jars { Move, Sizes }
import ./ledger { Guess }
import ./route { Well }

pub data World { sizes: Sizes, water: [Int; 4] = [0, 0, 0, 0] }

fn World.after(take self, move: Move) -> World {
  match move {
    :fill(jar) => @water[jar] = @sizes[jar]
    :empty(jar) => @water[jar] = 0
    :pour(from, to) => while @water[from] > 0 and @water[to] < @sizes[to] {
      @water[from] -= 1
      @water[to] += 1
    }
  }

  self
}

// How the pour that has just been made ended.
fn World.ending(self, from: Int, to: Int) -> Text {
  if @water[from] > 0 { return "brimmed" }
  if @water[to] < @sizes[to] { "ran dry" } else { "both at once" }
}

// `before` and `after` are the sets of jars that were still possible.
pub data Pour { from: Int, to: Int, ending: Text, before: List<World>, after: List<World> }

pub data Model {
  well: Well,
  real: World,
  worlds: List<World>,
  // A camel that has drunk wants 0.
  wanted: List<Int>,
  pours: List<Pour> = [],
  named_jars: List<Int> = [0],
  found_wrong: List<Guess> = [],
  moves: Int = 0,
  has_asked: Bool = false,
}

pub fn Model.new(well: Well, real_sizes: Sizes, wanted: List<Int>) -> Model {
  var worlds: List<World> = [World { sizes: [well.smallest, 0, 0, 0] }]
  for jar in 1..well.jar_count {
    for world in replace(edit worlds, []) {
      for size in well.smallest + 1..=well.largest {
        var next = world
        next.sizes[jar] = size
        worlds.push(next)
      }
    }
  }

  Model { well, real: World { sizes: real_sizes }, worlds, wanted }
}

pub fn sizes_of(jar: Int, worlds: [World]) -> Set<Int> {
  Set.of(worlds.map(world => Int(world.sizes[jar])))
}

pub fn Model.is_chalked(self, jar: Int) -> Bool {
  if @well.light == :day { sizes_of(jar, @worlds).size == 1 } else { @named_jars.has(jar) }
}

pub fn Model.is_all_chalked(self) -> Bool {
  List.filled_by(@well.jar_count, jar => @is_chalked(jar)).all(is_chalked => is_chalked)
}

pub fn Model.play(edit self, act: Act) {
  match act {
    :move(move) => if @real.after(move) != @real { @make(move) }
    :offer(jar, camel) => @offer(jar, camel)
    :chalk(guess) => @chalk(guess)
    :strike(guesses) => for guess in guesses {
      if not sizes_of(guess.jar, @worlds).has(guess.size) { @found_wrong.push(guess) }
    }
    :ask => if not replace(edit @has_asked, true) { @moves += 1 }
  }
}

fn Model.make(edit self, move: Move) {
  @moves += 1
  @has_asked = false
  @real = @real.after(move)
  @worlds = @worlds.map(world => world.after(move))
  :pour(from, to) = move else return
  ending = @real.ending(from, to)
  after = @worlds.filter(world => world.ending(from, to) == ending)
  @pours.push(Pour { from, to, ending, before: @worlds, after })
  @worlds = after
}

fn Model.offer(edit self, jar: Int, camel: Int) {
  if @wanted[camel] == 0 or not @is_all_chalked() or @real.water[jar] == 0 { return }
  if @real.water[jar] == @wanted[camel] {
    @wanted[camel] = 0
    @make(:empty(jar))
  } else {
    @moves += 1
  }
}

fn Model.chalk(edit self, guess: Guess) {
  open = sizes_of(guess.jar, @worlds)
  if not open.has(guess.size) { @found_wrong.push(guess) }
  if not open.has(guess.size) or open.size > 1 {
    @moves += 1
  } else if not @is_chalked(guess.jar) {
    @named_jars.push(guess.jar)
    @has_asked = false
  }
}
