import json
import test_tabs { BoundingBox, BrowserTab, css, open_tab }
import ./guide
import ./helpers { travel_to, win_first_well }
import ./journey { Journey, Visit }
import ./route { Well }

with test_tabs

const herd: List<Text> = ["Zahra", "Idris", "Noor"]

test "a camel shows its name before and after it drinks" {
  tab = open_tab("/")
  expect tab.texts(css(".camel text")) == ["Zahra", "4"]
  win_first_well(tab)
  expect tab.texts(css(".camel text")) == ["Zahra"]
}

test "each name is with the camel that wants that ration" {
  tab = open_tab("/")
  travel_to(tab, "Well of Stars")
  expect tab.texts(css(".camel-0 text")) == ["Zahra", "17"]
  expect tab.texts(css(".camel-1 text")) == ["Idris", "8"]
  expect tab.texts(css(".camel-2 text")) == ["Noor", "16"]
}

test "names are large enough and cover nothing, whether the camels stand or sit" {
  set_time_limit(120s)
  (width, height) = each((1280, 800), (360, 740))
  tab = open_tab("/")
  tab.set_reduced_motion(true)
  tab.resize(width, height)
  for well in Well.all {
    tab.store(:local, "journey", json.encode(Journey { at: well }))
    expect_clear_names(tab, well)
    tab.store(:local, "journey", json.encode(won_at(well)))
    expect tab.count(css(".watered")) == well.camels
    expect_clear_names(tab, well)
  }
}

fn won_at(well: Well) -> Journey {
  var game = well.deal(well.first_seed), visit = Visit { seed: well.first_seed }
  while guide.advice(game) is some(act) {
    _ = game.play(act)
    visit.acts.push(act)
  }

  Journey { at: well, visits: Map.of([well], place => (place, visit)) }
}

fn expect_clear_names(tab: BrowserTab, well: Well) {
  expect tab.texts(css(".name")) == herd[..well.camels]
  (words, plates) = (tab.bounding_boxes(css(".name")), tab.bounding_boxes(css(".plate")))
  others = tab.bounding_boxes(css(".bubble, .pot"))
  for camel, plate in plates {
    // A line of 12-pixel type is at least this tall.
    expect words[camel].height >= 13.0 and words[camel].width < plate.width
    expect plates.count(other => other.overlaps(plate)) == 1
    expect not others.any(other => other.overlaps(plate) or other.overlaps(words[camel]))
    button = tab.bounding_box(css("[aria-label^={herd[camel]}]"))
    expect is_within(plate, button) and is_within(words[camel], button)
  }
}

fn is_within(inner: BoundingBox, outer: BoundingBox) -> Bool {
  outer.x <= inner.x <= outer.x + outer.width - inner.width
    and outer.y <= inner.y <= outer.y + outer.height - inner.height
}
