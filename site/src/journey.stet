// What's saved between visits. A game is kept as its seed and its acts, and is played again from
// those, so no saved text can make one that breaks the rules.
import json { Json }
import ./clue { SomeSizes, no_sizes }
import ./game { Act }
import ./ledger { Guess }
import ./route { Well }

pub type Stars = Int where 0 <= it <= 3

// `stars` is the best that has been earned at the well, with any jars. `wipes` is how another tab
// tells a wiped game from one whose marks were only taken back.
pub data Visit {
  seed: Int,
  acts: List<Act> = [],
  penciled: List<Guess> = [],
  supposed: SomeSizes = no_sizes,
  stars: Stars = 0,
  wipes: Int = 0,
}

pub data Journey { at: Well = :gate, visits: Map<Well, Visit> = Map() }
pub Journey is Json

pub fn Journey.visit(self, well: Well) -> Visit {
  @visits.get(well) else Visit { seed: well.first_seed }
}

// The well that a tab is showing, and the game there.
pub data Stop { well: Well, visit: Visit }

pub fn Stop.goes_on_from(self, earlier: Stop) -> Bool {
  @well == earlier.well and @visit.goes_on_from(earlier.visit)
}

// How far an attempt at a well has got. A supposition is only a thought, so it's left out.
pub data Progress { attempt: Int, act_count: Int, penciled: List<Guess> }

// Puts `latest` in place of the game that the player was shown. It's refused if another tab has
// played on or moved the caravan since.
pub fn Journey.record(edit self, shown: Stop, latest: Visit) -> Bool {
  // No game is lost that the player hasn't seen, and stars that have been earned never are.
  claim every well: Well {
    @visit(well) == old @visit(well) or (well == shown.well and old @visit(well) == shown.visit)
  }

  claim every well: Well { @visit(well).stars >= old @visit(well).stars }

  // The well gets the new game and the better of its stars.
  claim result == (old @at == shown.well and old @visit(shown.well) == shown.visit)
  claim if result {
    @visit(shown.well) == Visit { ..latest, stars: max(latest.stars, shown.visit.stars) }
  } else {
    identical(self, old self)
  }

  claim @at == old @at

  if @at != shown.well or @visit(@at) != shown.visit { return false }
  @visits[@at] = Visit { ..latest, stars: max(latest.stars, shown.visit.stars) }
  true
}

// A strike takes its jars' suppositions back, in the same save.
pub fn Visit.after(take self, act: Act) -> Visit {
  claim result.acts == old @acts + [act]
  claim (result.seed, result.penciled, result.stars) == (old @seed, old @penciled, old @stars)
  claim result.goes_on_from(old self)
  claim every jar, size in result.supposed {
    is_struck = act is :strike(guesses) and any guess in guesses { guess.jar == jar }
    size == if is_struck { none } else { old @supposed[jar] }
  }

  if act is :strike(guesses) {
    for guess in guesses { @supposed[guess.jar] = none }
  }

  @acts.push(act)
  self
}

pub fn Visit.wiped(self, seed: Int) -> Visit {
  claim not result.goes_on_from(self)
  claim result == Visit { seed, stars: @stars, wipes: result.wipes }

  Visit { seed, stars: @stars, wipes: @wipes + 1 }
}

// Whether this is the same game as `earlier`, perhaps with more acts or other marks.
pub fn Visit.goes_on_from(self, earlier: Visit) -> Bool {
  count = earlier.acts.size
  (@seed, @wipes) == (earlier.seed, earlier.wipes)
    and @acts.size >= count
    and @acts[..count] == earlier.acts[..]
}

pub fn Visit.supposing(self, supposed: SomeSizes) -> Visit { Visit { ..self, supposed } }

// Saving what's supposed changes no game, pencil mark or star, even in a tab that has fallen
// behind.
pub proof fn supposing_changes_no_game(
  journey: Journey,
  shown: Stop,
  supposed: SomeSizes,
  well: Well,
) {
  spec was = journey.visit(well)
  spec now = journey.then_supposing(shown, supposed).visit(well)
  claim (now.seed, now.acts, now.penciled, now.stars)
    == (was.seed, was.acts, was.penciled, was.stars)
}

// This is only for that claim.
fn Journey.then_supposing(take self, shown: Stop, supposed: SomeSizes) -> Journey {
  _ = @record(shown, shown.visit.supposing(supposed))
  self
}

pub fn Journey.award(edit self, well: Well, stars: Stars) {
  claim @at == old @at
  claim @visit(well) == Visit { ..old @visit(well), stars: max(stars, old @visit(well).stars) }
  claim every other: Well { other == well or @visit(other) == old @visit(other) }

  @visits[well] = Visit { ..@visit(well), stars: max(stars, @visit(well).stars) }
}

// Each well gets the better of the two journeys' stars, and keeps all else.
pub fn Journey.with_stars_of(take self, other: Journey) -> Journey {
  claim result.at == old @at
  claim every well: Well {
    result.visit(well)
      == Visit { ..old @visit(well), stars: max(old @visit(well).stars, other.visit(well).stars) }
  }

  for at, well in Well.all {
    invariant @at == old @at
    invariant every place: Well {
      earned = if Int(place) < at { other.visit(place).stars } else { 0 }
      @visit(place) == Visit { ..old @visit(place), stars: max(old @visit(place).stars, earned) }
    }

    stars = other.visit(well).stars
    if stars > @visit(well).stars { @award(well, stars) }
  }

  self
}

pub fn stars_for(moves: Int, par: Int) -> Stars {
  claim result >= 1 and (result == 3) == (moves <= par)
  claim if par >= 0 { (result >= 2) == (2 * moves <= 3 * par) }

  if moves <= par { 3 } else if moves <= par + par / 2 { 2 } else { 1 }
}

expect [8, 9, 10, 13, 14].map(moves => stars_for(moves, 9)) == [3, 3, 2, 2, 1]
