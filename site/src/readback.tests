// Reads back every figure on the page, all through a game, and compares it with the plain model.
import random
import test_tabs { BrowserTab, css, open_tab }
import ./clue { SomeSizes }
import ./deal { Deal }
import ./guide
import ./helpers { journey_at, store_journey, tally }
import ./journey { Visit }
import ./ledger { Guess }
import ./model { Model, Pour, sizes_of }
import ./paper { Written, clues_on_paper, fails_on_paper, verdict_on_paper }
import ./rambler { random_act }
import ./reader { read_sum, reads_true }
import ./route { Well }

with test_tabs

const jar_names: List<Text> = ["Amber", "Blue", "Coral", "Damson"]

// At the early wells, some of these are out of range or for a jar that wasn't dealt.
const saved_sizes: SomeSizes = [none, 9, 11, 15]

// Every third act is the player's own, and the rest are the guide's. The page gets them as a save.
test "all through a game at each well, the page agrees with the plain model" {
  set_time_limit(5m)
  well = Well.all[each(0..Well.all.size)]
  var visit = Visit { seed: 1, supposed: saved_sizes }, rng = random.new(Int(well))
  var game = well.deal(visit.seed)
  deal = Deal(game.ledger.terms, well.camels, visit.seed)
  var model = Model(well, deal.sizes, deal.rations().map(liters => Int(liters)))
  tab = open_tab("/")
  loop {
    store_journey(tab, journey_at(well, visit))
    expect_page_to_show(tab, model)
    hint = guide.advice(game) else break
    act = if visit.acts.size % 3 == 0 { random_act(game, edit rng) } else { hint }
    _ = game.play(act)
    model.play(act)
    visit.acts.push(act)
  }

  expect model.wanted.sum() == 0
}

fn expect_page_to_show(tab: BrowserTab, model: Model) {
  rations = model.wanted.filter(liters => liters > 0).map(liters => "{liters}")
  expect tab.texts(css(".ration")) == rations
  expect tab.is_visible("The caravan is watered") == rations.is_empty()
  expect tally(tab) == model.moves.with_noun("move", "moves")
  expect_ledger(tab, model)
  expect_slate(tab, model)
  for jar in 0..model.well.jar_count {
    expect_sizes(tab, model, jar)
    if not rations.is_empty() { expect_tag(tab, model, jar) }
  }
}

fn expect_sizes(tab: BrowserTab, model: Model, jar: Int) {
  (name, is_chalked) = (jar_names[jar], model.is_chalked(jar))
  glaze = name.lower_ascii()
  label = if is_chalked { "{model.real.sizes[jar]}" } else { "{name[..1]}" }
  expect tab.texts(css(".pot.{glaze} text")) == [label]
  if jar == 0 { return }

  open = sizes_of(jar, model.worlds)
  var struck = List<Text>()
  for size in model.well.smallest + 1..=model.well.largest {
    is_told = model.well.light == :day or is_chalked or model.found_wrong.has(Guess { jar, size })
    if is_told and not open.has(size) { struck.push("{size}") }
  }

  expect tab.texts(css(".{glaze} .struck")) == struck
  expect tab.texts(css(".{glaze} .chalked")).join(" ") == if is_chalked { label } else { "" }
}

fn expect_tag(tab: BrowserTab, model: Model, jar: Int) {
  (name, water, size) = (jar_names[jar], model.real.water[jar], model.real.sizes[jar])
  tag = ".tag.{name.lower_ascii()}"
  [level, holding] = tab.texts(css("{tag} p")) else panic("a tag has two lines")
  expect level
    == "{name} {if water == 0 { "is empty" } else if water == size { "is full" } else { "has" }}"
  expect tab.count(css(".pot.{name.lower_ascii()}.full")) == if water == size { 1 } else { 0 }

  // The sum has to be right whichever jars are the real ones, or it would give something away.
  (sum, _) = holding.cut_text(" liter")
  expect model.worlds.all(world => read_sum(sum, world.sizes) == world.water[jar])

  gauge = (tab.count(css("{tag} .gauge span")), tab.count(css("{tag} .wet")))
  expect gauge == if model.is_all_chalked() { (Int(size), water) } else { (0, 0) }
}

fn expect_ledger(tab: BrowserTab, model: Model) {
  is_scribe_asleep = model.well.light == :night and not model.is_all_chalked()
  standing = if is_scribe_asleep {
    "The scribe is asleep"
  } else if model.is_all_chalked() {
    "Every size is known"
  } else {
    "{model.worlds.size.with_commas()} possibilities left"
  }

  expect tab.texts(css(".standing")) == [standing]

  pours = model.pours.reversed()
  events = pours.map(pour => "{jar_names[pour.from]} into {jar_names[pour.to]}: {pour.ending}")
  expect tab.texts(css(".event")) == events
  (statements, lessons) = (tab.texts(css(".statement")), tab.texts(css(".lesson")))
  expect lessons == pours.map(pour => lesson_of(pour, is_scribe_asleep))
  for at, pour in pours {
    text = statements[at]
    expect pour.before.filter(world => text == "–" or reads_true(text, world.sizes)) == pour.after
  }
}

fn expect_slate(tab: BrowserTab, model: Model) {
  expect tab.is_visible(css(".slate")) != model.is_all_chalked()
  if model.is_all_chalked() { return }

  well = model.well
  var chalked = clue.no_sizes, supposed = clue.no_sizes
  for jar in 0..well.jar_count {
    if model.is_chalked(jar) {
      chalked[jar] = model.real.sizes[jar]
    } else if saved_sizes[jar] is some(size) and size <= well.largest {
      supposed[jar] = size
    }
  }

  var news = List<Written>()
  for at, text in tab.texts(css(".statement")).reversed() {
    if model.pours[at].after.size < model.pours[at].before.size {
      news.push(Written { pour: at + 1, text })
    }
  }

  clues = clues_on_paper(well, news, chalked)
  rows = clues.map(line => {
    beside = match verdict_on_paper(well, line.text, supposed) {
      "" => ""
      "holds" => " holds"
      "fails" => " fails"
      rest => " leaves {rest}"
    }

    "Pour {line.pour}: {line.text}{beside}"
  })

  expect tab.texts(css(".slate li")) == rows

  expect tab.is_visible("Strike out") == (well.light == :night)
  if well.light == :day { return }
  can_strike = [1, 2, 3].any(
    jar => supposed[jar] is some(size)
      and not model.found_wrong.has(Guess { jar, size })
      and fails_on_paper(well, clues, jar, size)
  )
  expect tab.is_disabled("Strike out") != can_strike
}

fn lesson_of(pour: Pour, is_scribe_asleep: Bool) -> Text {
  if pour.after.size == pour.before.size { return "Nothing new" }
  if is_scribe_asleep { return "A clue" }
  var parts = List<Text>()
  for jar, name in jar_names {
    (before, after) = (sizes_of(jar, pour.before), sizes_of(jar, pour.after))
    lost = List.filled_by(21, size => size).filter(size => before.has(size) and not after.has(size))
    firsts = lost.filter(size => not lost.has(size - 1))
    lasts = lost.filter(size => not lost.has(size + 1))
    runs = List.filled_by(firsts.size, at => if firsts[at] == lasts[at] {
      "{firsts[at]}"
    } else {
      "{firsts[at]}–{lasts[at]}"
    })

    if not runs.is_empty() { parts.push("{runs.join(", ")} for {name}") }
  }

  "Rules out {if parts.is_empty() { "some combinations" } else { parts.join("; ") }}"
}
