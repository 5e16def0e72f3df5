// Plays on while the storage fills and empties and another tab saves, in a random order. After each
// step, the page and the save are compared with a plain model of the README's rules.
import random
import test_tabs { BrowserTab, css, open_blank_tab }
import ./game { Act, Game }
import ./guide
import ./helpers {
  has_notice, message, not_done, saved_in, serve, stars, store_journey, tally, travel_to,
  won_by_the_guide,
}
import ./jars { Jar }
import ./journey { Journey, Visit, stars_for }
import ./names { camel_name, jar_name }
import ./route { Well }

with test_tabs

const wells: List<Well> = [:gate, :palm, :salt, :moon]

type Step =
  | fill_or_free_storage
  | dismiss
  | move
  | pointless_move
  | win
  | travel
  | other_tab_saves
  | other_tab_saves_unheard
  | lose_the_save
  | reload

data Browser {
  shown: Journey,
  saved: Journey?,
  is_full: Bool = false,
  has_unsaved: Bool = false,
  is_behind: Bool = false,
  has_notice: Bool = false,
}

fn Browser.save(edit self) {
  if not @is_full { @saved = @shown }
  has_failed = @saved != @shown
  @has_notice = has_failed and (@has_notice or not @has_unsaved)
  @has_unsaved = has_failed
}

// The other tab's journey replaces this one's, all but its stars.
fn Browser.catch_up(edit self) {
  if not @is_behind { return }
  var newer = copy @saved else panic("the other tab has saved")
  for well, edit visit in newer.visits { visit.stars = max(visit.stars, @shown.visit(well).stars) }
  (@shown, @is_behind) = (newer, false)
  if @has_unsaved { @save() }
}

// Returns false if the act was meant for an older game.
fn Browser.play(edit self, act: Act?) -> Bool {
  (well, visit) = (@shown.at, copy @shown.visit(@shown.at))
  @catch_up()
  is_done = @shown.at == well and @shown.visit(well) == visit
  if is_done and act is some(made) { add_act(edit @shown, made) }
  @save()
  if is_done and game_in(@shown).is_won() and @has_unsaved { @has_notice = true }
  is_done
}

fn game_in(journey: Journey) -> Game {
  visit = journey.visit(journey.at)
  journey.at.deal(visit.seed).after(visit.acts)
}

fn add_act(edit journey: Journey, act: Act) {
  well = journey.at
  journey.visits[well] = journey.visit(well).after(act)
  game = game_in(journey)
  if not game.is_won() { return }
  earned = stars_for(game.moves, guide.par(well.deal(well.first_seed)))
  journey.visits[well] = Visit {
    ..journey.visit(well),
    stars: max(earned, journey.visit(well).stars),
  }
}

fn one_drink_from_winning() -> Journey {
  var journey = Journey {}
  for well in wells {
    won = won_by_the_guide(well)
    journey.visits[well] = Visit { ..won, acts: won.acts[..won.acts.size - 1] }
  }

  journey
}

// The last drink, and a jar that can be filled and emptied without spoiling it.
fn plan(game: Game) -> (Act, Jar) {
  drink = guide.advice(game) else panic("it isn't won")
  :offer(jar, _) = drink else panic("it's one drink from a win")
  (drink, if jar == 0 { 1 } else { 0 })
}

fn harmless_move(game: Game) -> Act {
  (_, spare) = plan(game)
  :move(if game.is_full(spare) { :empty(spare) } else { :fill(spare) })
}

fn act_out(tab: BrowserTab, act: Act) {
  match act {
    :move(:fill(jar)) => tab.click("Fill {jar_name(jar)}")
    :move(:empty(jar)) => tab.click("Empty {jar_name(jar)}")
    :offer(jar, camel) => serve(tab, jar_name(jar), camel_name(camel))
    else => panic("the walk makes no other act")
  }
}

fn take_step(tab: BrowserTab, edit model: Browser, step: Step, well: Well) {
  game = game_in(model.shown)
  match step {
    :fill_or_free_storage => {
      model.is_full = not model.is_full
      tab.set_storage_full(model.is_full)
    }
    :dismiss if model.has_notice => {
      model.has_notice = false
      tab.click("Dismiss")
    }
    :move | :win if not game.is_won() => {
      act = if step == :win { plan(game).0 } else { harmless_move(game) }
      act_out(tab, act)
      expect (message(tab) != not_done) == model.play(act)
    }
    :pointless_move if model.has_unsaved and not game.is_won() => {
      (_, spare) = plan(game)
      if not game.is_full(spare) and not game.is_empty(spare) { return }
      act_out(tab, :move(if game.is_full(spare) { :fill(spare) } else { :empty(spare) }))
      expect (message(tab) != not_done) == model.play(none)
    }
    :travel if well != model.shown.at => {
      travel_to(tab, well.title)
      model.catch_up()
      model.shown.at = well
      model.save()
    }
    :other_tab_saves | :other_tab_saves_unheard => {
      var newer = copy model.saved else return
      newer.at = well
      if game_in(newer).is_won() { return }
      add_act(edit newer, harmless_move(game_in(newer)))
      store_journey(tab, newer, is_heard: step == :other_tab_saves)
      (model.saved, model.is_behind) = (newer, true)
      if step == :other_tab_saves { model.catch_up() }
    }
    // What happens to a tab that has saved everything is in lost_save.tests.
    :lose_the_save if model.has_unsaved and not model.is_behind => {
      tab.store(:local, "journey", if well.light == :day { none } else { "oops" }, is_heard: false)
      model.saved = none
    }
    :reload if not model.is_full or model.saved is not none => {
      tab.reload()
      model.catch_up()
      if model.has_unsaved { model.save() }
      shown = model.saved else panic("there's a save, or room for one")
      model = Browser { shown, saved: shown, is_full: model.is_full }
    }
    else => {}
  }
}

test "no star or newer game is lost, and no unsaved win goes untold, whatever the storage does" {
  set_time_limit(3m)
  var rng = random.new(each(0..6))
  start = one_drink_from_winning()
  var model = Browser { shown: start, saved: start }
  tab = open_blank_tab()
  store_journey(tab, start)
  tab.visit("/")
  for _ in 0..12 {
    // Each round has an unsaved move, since a tab that's kept saving is tested elsewhere.
    steps: List<Step> = if model.is_full { [:move] } else { [:fill_or_free_storage, :move] }
    for step in steps + List.filled_by(5, _ => Step.all[rng.below(Step.all.size)]) {
      take_step(tab, edit model, step, wells[rng.below(wells.size)])
      expect_to_match(tab, model)
    }
  }
}

fn expect_to_match(tab: BrowserTab, model: Browser) {
  expect saved_in(tab) == model.saved
  expect tab.texts(css("[aria-selected=true] .place")) == [model.shown.at.title]
  expect tally(tab) == "{game_in(model.shown).moves} moves"
  counts = stars(tab).map(row => row.replace("☆", "").char_count())
  expect counts == Well.all.map(well => Int(model.shown.visit(well).stars))
  expect has_notice(tab) == model.has_notice
}
