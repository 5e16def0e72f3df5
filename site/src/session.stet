// The journey, and the game at the well where the caravan stands.
import json
import storage
import widgets/toasts
import ./clue { no_sizes }
import ./game { Act, Game }
import ./guide
import ./jars { Jar, Liters }
import ./journey { Journey, Progress, Stars, Stop, Visit, stars_for }
import ./layout { Layout }
import ./ledger { Guess }
import ./message { News }
import ./reckoning { still_supposed }
import ./route { Well }

const save_key = "journey"

// The slot's own notice can't be brought back once it's dismissed, so the page draws one.
live saved = storage.slot(save_key, Journey {}, shows_notice: false, on.outside_change: catch_up())
var is_notice_dismissed = false
pub live has_unsaved_notice = @saved.has_failed and not @is_notice_dismissed

// After a failed save, the slot doesn't hear other tabs. They're watched for any change to the text
// that was in storage then.
var text_at_failure: Text? = none
live other_tabs = storage.watch(save_key, on.outside_change: rejoin())

pub live well = @saved.value.at
pub live stop = Stop { well: @well, visit: @visit }
pub live seed = @visit.seed
pub live penciled = @visit.penciled
pub live supposed = still_supposed(@game, @visit.supposed)
pub live has_begun = @game.moves > 0 or not @penciled.is_empty() or @supposed != no_sizes
pub live game = @dealt.after(@visit.acts)
pub live par = guide.par(@dealt)
pub live stars = stars_of(@game)
pub live places = Layout { jar_count: @game.jar_count(), camel_count: @game.rations().size }

live visit = @saved.value.visit(@well)
live dealt = @well.deal(@seed)

// Is this still the same game? Whatever a tab keeps outside the save lasts until one of these four
// changes, whichever tab changed it. A supposition or a star changes none of them.

// The camp stays drawn, and keeps the focus, until there's another well or other jars.
pub live deal = "{@well.name} {@seed}"

// A chosen size lasts through moves and marks, until the game is wiped or another takes its place.
pub var attempt = 0

// A jar in hand lasts through marks too, but a wipe or any change to the game puts it down.
pub live position = (@game, @visit.wipes)

// The news is about one point in the game, which even a pencil mark moves on.
live progress = Progress { attempt: @attempt, act_count: @visit.acts.size, penciled: @penciled }

var last_stop = @stop

task count_attempts {
  restart on @stop

  if not @stop.goes_on_from(@last_stop) { @attempt += 1 }
  @last_stop = @stop
}

task tell_of_progress {
  restart on @progress

  message.hear(:game_changed(@progress))
}

task check_the_save {
  if not @saved.is_unreadable { return }

  // A screen reader announces what's added to the list of toasts, so that has to be drawn first.
  await next_draw()
  tell_of_loss()
}

// An open tab keeps its journey if the save is damaged, but starts afresh if it's removed.
fn catch_up() {
  if @saved.found is none { tell_of_loss() }
}

fn tell_of_loss() {
  text = "Your saved journey couldn't be read, so a new one has begun."
  toasts.show(text, kind: :error, duration: 0s)
}

// Every change to the journey goes through here.
fn change<R: Owned>(make_change: pure fn(edit Journey) -> R) -> R {
  rejoin()
  answer = @saved.change(make_change)
  note_save()
  answer
}

// A slot that has failed won't change a save that has changed since, even when there's room. So
// another tab's journey replaces this tab's unsaved moves, and gets its stars. A save that's been
// removed or damaged has nothing to replace them with.
fn rejoin() {
  if not @saved.has_failed { return }
  text = Storage.get(:local, save_key)
  if text == @text_at_failure { return }
  newer = if text is some(found) { json.try_decode<Journey>(found) } else { none }
  @saved.set(newer?.with_stars_of(@saved.value) else @saved.value)
  note_save()
  catch_up()
}

fn note_save() {
  if @saved.has_failed {
    @text_at_failure = Storage.get(:local, save_key)
  } else {
    @is_notice_dismissed = false
  }
}

pub fn dismiss_notice() { @is_notice_dismissed = true }

// There may be room by now, and no later gesture to find that out.
task save_on_leaving {
  run while @saved.has_failed

  loop {
    await Window.wait_for(["pagehide"])
    change(_ => {})
  }
}

task give_back_stars {
  for place in Well.all {
    owed = @saved.value.stars_owed(place) else continue
    change(journey => journey.award(place, owed))
  }
}

pub fn best_stars(place: Well) -> Stars { @saved.value.visit(place).stars }

fn stars_of(game: Game) -> Stars {
  if game.is_won() { stars_for(game.moves, @par) } else { 0 }
}

// This does nothing, and returns none, once the game is won, or if this tab had fallen behind.
pub fn play(act: Act) -> News? {
  if @game.is_won() { return none }
  var next = copy @game
  report = next.play(act)
  proved = next.chalk_marks().filter(mark => @game.chalked_size(mark.jar) is none)
  if next != @game {
    latest = Visit { ..@visit.after(act), stars: stars_of(next) }
    if not save(@stop, latest) { return none }
  } else if @saved.has_failed {
    // Even an act that changes nothing has to find out if the unsaved moves have been replaced.
    if not save(@stop, @visit) { return none }
  }

  if next.is_won() { @is_notice_dismissed = false }
  news = News { report, proved }
  message.hear(:acted(news, @progress))
  news
}

pub fn toggle_pencil(guess: Guess) {
  others = @penciled.filter(other => other != guess)
  marks = if @penciled.has(guess) { others } else { others + [guess] }
  if save(@stop, Visit { ..@visit, penciled: marks }) { message.hear(:penciled(@progress)) }
}

// With none, this takes the jar's supposed size back.
pub fn suppose(jar: Jar, size: Liters?) {
  var sizes = copy @supposed
  sizes[jar] = size
  _ = save(@stop, @visit.supposing(sizes))
}

pub fn rub_out() { _ = save(@stop, @visit.supposing(no_sizes)) }

pub fn travel_to(place: Well) {
  message.hear(:left_game)
  change(journey => journey.at = place)
}

pub fn begin(shown: Stop, new_seed: Int) {
  message.hear(:left_game)
  _ = save(shown, shown.visit.wiped(new_seed))
}

// If it's refused, the tab now shows the newer game, and says so.
fn save(shown: Stop, latest: Visit) -> Bool {
  is_recorded = change(journey => journey.record(shown, latest))
  if not is_recorded { message.hear(:dropped_gesture) }
  is_recorded
}
