// The journey, and the game at the well where the caravan stands.
import storage
import widgets/toasts
import ./clue { no_sizes }
import ./game { Act, Game, Report }
import ./guide
import ./jars { Jar, Liters }
import ./journey { Journey, Stars, Stop, Visit, stars_for }
import ./layout { Layout }
import ./ledger { Guess }
import ./narration
import ./reckoning { still_supposed }
import ./route { Well }

// What came of the latest act, with the sizes that it got chalked.
pub data News { report: Report, proved: List<Guess> }

pub var news: News? = none

// How this tab left the game that the news is about.
var reported: Stop? = none

// Whether the message is that a gesture was dropped. Unlike the news, this outlasts the other tab's
// next move, which may come before the player has read it.
pub var has_dropped = false

live saved = storage.slot("journey", Journey {}, on.outside_change: catch_up())

pub live well = @saved.value.at
pub live stop = Stop { well: @well, visit: @visit }
pub live seed = @visit.seed
pub live penciled = @visit.penciled
pub live supposed = still_supposed(@game, @visit.supposed)
pub live has_begun = @game.moves > 0 or not @penciled.is_empty() or @supposed != no_sizes
pub live game = @dealt.after(@visit.acts)
pub live par = guide.par(@dealt)
pub live stars = stars_of(@game)
pub live places = Layout { jar_count: @game.jar_count(), camel_count: @game.rations().size }

live visit = @saved.value.visit(@well)
live unsupposed = Stop { well: @well, visit: @visit.supposing(no_sizes) }
live dealt = @well.deal(@seed)

pub live message = match @news {
  some(news) =>
    narration.report_text(@game, news.report) + narration.proved_text(@game, news.proved)
  none => narration.situation(@game)
}

task check_the_save {
  if not @saved.is_unreadable { return }

  // A screen reader announces what's added to the list of toasts, so that has to be drawn first.
  await next_draw()
  tell_of_loss()
}

// An open tab keeps its journey if the save is damaged, but starts afresh if it's removed.
fn catch_up() {
  // Supposing leaves the message alone, even if it's done in another tab.
  if @reported != @unsupposed { @news = none }
  if @saved.found is none { tell_of_loss() }
}

fn tell_of_loss() {
  text = "Your saved journey couldn't be read, so a new one has begun."
  toasts.show(text, kind: :error, duration: 0s)
}

task give_back_stars {
  for place in Well.all {
    owed = @saved.value.stars_owed(place) else continue
    @saved.change(journey => journey.award(place, owed))
  }
}

pub fn best_stars(place: Well) -> Stars { @saved.value.visit(place).stars }

fn stars_of(played: Game) -> Stars {
  if played.is_won() { stars_for(played.moves, @par) } else { 0 }
}

// This does nothing, and returns none, once the game is won, or if this tab had fallen behind.
pub fn play(act: Act) -> News? {
  if @game.is_won() { return none }
  var next = copy @game
  report = next.play(act)
  proved = next.chalk_marks().filter(mark => @game.chalked_size(mark.jar) is none)
  if next != @game {
    latest = Visit { ..@visit.after(act), stars: stars_of(next) }
    if not save(@stop, latest) { return none }
  }

  @has_dropped = false
  @reported = @unsupposed
  @news = News { report, proved }
  @news
}

pub fn toggle_pencil(guess: Guess) {
  others = @penciled.filter(other => other != guess)
  marks = if @penciled.has(guess) { others } else { others + [guess] }
  if save(@stop, Visit { ..@visit, penciled: marks }) { @reported = @unsupposed }
}

// With none, this takes the jar's supposed size back.
pub fn suppose(jar: Jar, size: Liters?) {
  var sizes = copy @supposed
  sizes[jar] = size
  _ = save(@stop, @visit.supposing(sizes))
}

pub fn rub_out() { _ = save(@stop, @visit.supposing(no_sizes)) }

pub fn travel_to(place: Well) {
  @saved.change(journey => journey.at = place)
  @has_dropped = false
  @news = none
}

pub fn begin(shown: Stop, new_seed: Int) {
  if save(shown, Visit { seed: new_seed }) { @has_dropped = false }
  @news = none
}

// Makes way for a message that isn't about an act.
pub fn forget_drop() { @has_dropped = false }

// If it's refused, the tab now shows the newer game, and says so.
fn save(shown: Stop, latest: Visit) -> Bool {
  is_recorded = @saved.change(journey => journey.record(shown, latest))
  if not is_recorded { @has_dropped = true }
  is_recorded
}
