// Offering an empty jar once cost a move, so a win that has such an offer may have been saved with
// too few stars. Nothing here is needed for a game that's played today.
import ./guide
import ./journey { Stars, Visit, stars_for }
import ./route { Well }
import ./saving

pub fn give_back_stars() {
  for well in Well.all {
    owed = stars_owed(well, saving.journey.visit(well)) else continue
    saving.change_journey(journey => journey.award(well, owed))
  }
}

// What the visit's game earns today, if that's more than it was saved with.
fn stars_owed(well: Well, visit: Visit) -> Stars? {
  // Dealing is slow and par is slower, so most games are passed over before either.
  offers = visit.acts.count(act => act is :offer(_, _))
  if visit.stars is 0 | 3 or offers <= well.camels { return none }
  dealt = well.deal(visit.seed)
  var game = copy dealt, is_refunded = false
  for act in visit.acts {
    if game.play(act) is :nothing_to_offer(_) { is_refunded = true }
  }

  if not is_refunded or not game.is_won() { return none }
  stars = stars_for(game.moves, guide.par(dealt))
  if stars > visit.stars { stars } else { none }
}
