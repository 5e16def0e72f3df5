// The game at the well where the caravan stands, and what the player can do to it.
import ./clue { no_sizes }
import ./game { Act, Game }
import ./guide
import ./jars { Jar, Liters }
import ./journey { Progress, Stars, Stop, Visit, stars_for }
import ./layout { Layout }
import ./ledger { Guess }
import ./message { News }
import ./reckoning { still_supposed }
import ./route { Well }
import ./saving

pub live well = saving.journey.at
pub live stop = Stop { well: @well, visit: @visit }
pub live seed = @visit.seed
pub live penciled = @visit.penciled
pub live supposed = still_supposed(@game, @visit.supposed)
pub live has_begun = @game.moves > 0 or not @penciled.is_empty() or @supposed != no_sizes
pub live game = @dealt.after(@visit.acts)
pub live par = guide.par(@dealt)
pub live stars = stars_of(@game)
pub live places = Layout { jar_count: @game.jar_count(), camel_count: @game.rations().size }

live visit = saving.journey.visit(@well)
live dealt = @well.deal(@seed)

// Is this still the same game? Whatever a tab keeps outside the save lasts until one of these four
// changes, whichever tab changed it. A supposition or a star changes none of them.

// The camp stays drawn, and keeps the focus, until there's another well or other jars.
pub live deal = "{@well.name} {@seed}"

// A chosen size lasts through moves and marks, until the game is wiped or another takes its place.
pub var attempt = 0

// A jar in hand lasts through marks too, but a wipe or any change to the game puts it down.
pub live position = (@game, @visit.wipes)

// The news is about one point in the game, which even a pencil mark moves on.
live progress = Progress { attempt: @attempt, act_count: @visit.acts.size, penciled: @penciled }

var last_stop = @stop

task count_attempts {
  restart on @stop

  if not @stop.goes_on_from(@last_stop) { @attempt += 1 }
  @last_stop = @stop
}

task tell_of_progress {
  restart on @progress

  message.hear(:game_changed(@progress))
}

pub fn best_stars(place: Well) -> Stars { saving.journey.visit(place).stars }

fn stars_of(game: Game) -> Stars {
  if game.is_won() { stars_for(game.moves, @par) } else { 0 }
}

// This does nothing, and returns none, once the game is won, or if this tab had fallen behind.
pub fn play(act: Act) -> News? {
  if @game.is_won() { return none }
  var next = copy @game
  report = next.play(act)
  proved = next.chalk_marks().filter(mark => @game.chalked_size(mark.jar) is none)
  is_done = if next == @game {
    saving.confirm_game(@stop)
  } else {
    saving.record_act(@stop, act, stars_of(next))
  }

  if not is_done { return none }
  news = News { report, proved }
  message.hear(:acted(news, @progress))
  news
}

pub fn toggle_pencil(guess: Guess) {
  others = @penciled.filter(other => other != guess)
  marks = if @penciled.has(guess) { others } else { others + [guess] }
  if saving.record(@stop, Visit { ..@visit, penciled: marks }) {
    message.hear(:penciled(@progress))
  }
}

// With none, this takes the jar's supposed size back.
pub fn suppose(jar: Jar, size: Liters?) {
  var sizes = copy @supposed
  sizes[jar] = size
  _ = saving.record(@stop, @visit.supposing(sizes))
}

pub fn rub_out() { _ = saving.record(@stop, @visit.supposing(no_sizes)) }

pub fn travel_to(place: Well) {
  message.hear(:left_game)
  saving.change_journey(journey => journey.at = place)
}

// `shown` is the game that the player agreed to wipe.
pub fn wipe(shown: Stop, new_seed: Int) {
  message.hear(:left_game)
  _ = saving.record(shown, shown.visit.wiped(new_seed))
}
