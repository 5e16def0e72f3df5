// What's saved between visits. A game is kept as its seed and its acts, and is played again from
// those, so no saved text can make one that breaks the rules.
import json { Json }
import ./game { Act }
import ./ledger { Guess }
import ./route { Well }

pub type Stars = Int where 0 <= it <= 3

// `stars` is the best that has been earned at the well, with any jars.
pub data Visit { seed: Int, acts: List<Act> = [], penciled: List<Guess> = [], stars: Stars = 0 }
pub data Journey { at: Well = :gate, visits: Map<Well, Visit> = Map() }
pub Journey is Json

pub fn Journey.visit(self, well: Well) -> Visit {
  @visits.get(well) else Visit { seed: well.first_seed }
}

pub fn Journey.record(edit self, well: Well, latest: Visit) {
  // Stars that have been earned are never lost.
  claim every other: Well { @visit(other).stars >= old @visit(other).stars }

  // The well gets the new game and the better of its stars, and no other well changes.
  claim @visit(well) == Visit { ..latest, stars: max(latest.stars, old @visit(well).stars) }
  claim every other: Well { other == well or @visit(other) == old @visit(other) }
  claim @at == old @at

  @visits[well] = Visit { ..latest, stars: max(latest.stars, @visit(well).stars) }
}

pub fn stars_for(moves: Int, par: Int) -> Stars {
  claim result >= 1 and (result == 3) == (moves <= par)
  claim if par >= 0 { (result >= 2) == (2 * moves <= 3 * par) }

  if moves <= par { 3 } else if moves <= par + par / 2 { 2 } else { 1 }
}

expect [8, 9, 10, 13, 14].map(moves => stars_for(moves, 9)) == [3, 3, 2, 2, 1]
