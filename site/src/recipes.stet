// The classic riddle: how to measure an amount with jars whose sizes are known.
import ./jars { Jars, Liters, Move, max_jars }

pub data Recipe { liters: Liters, moves: List<Move> }

pub fn Recipe.works_from(self, start: Jars) -> Bool { follow(start, @moves).water.has(@liters) }

pub fn follow(jars: Jars, moves: [Move]) -> Jars {
  first = moves.first() else return jars
  follow(jars.after(first), moves[1..])
}

pub fn useful_moves(jars: Jars) -> List<Move> {
  var moves = List<Move>()
  for jar in 0..max_jars {
    moves.push(:fill(jar))
    for other in 0..max_jars { moves.push(:pour(jar, other)) }
    moves.push(:empty(jar))
  }

  moves.filter(move => jars.is_changed_by(move))
}

// A shortest recipe for each amount that can be measured from here, with the quickest first.
pub fn recipes_from(start: Jars) -> List<Recipe> {
  largest = start.sizes.max() else 0
  var found = List<Recipe>()
  var visited = Set.of([start.water])
  var queue = Deque<(Jars, List<Move>)>()
  queue.push_back((start, []))
  while found.size < largest and queue.pop_front() is some((jars, moves)) {
    for liters in jars.water {
      if liters > 0 and not found.any(recipe => recipe.liters == liters) {
        found.push(Recipe { liters, moves })
      }
    }

    for move in useful_moves(jars) {
      next = jars.after(move)
      if visited.add(next.water) { queue.push_back((next, moves + [move])) }
    }
  }

  found
}
