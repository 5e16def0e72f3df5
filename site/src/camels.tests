import test_tabs { BoundingBox, BrowserTab, css, open_tab }
import ./helpers { at_well, journey_at, store_journey, win_first_well, won_by_the_guide }
import ./journey { Journey }
import ./route { Well }

with test_tabs

const herd: List<Text> = ["Zahra", "Idris", "Noor"]

test "a camel shows its name before and after it drinks" {
  tab = open_tab("/")
  expect tab.texts(css(".camel text")) == ["Zahra", "4"]
  win_first_well(tab)
  expect tab.texts(css(".camel text")) == ["Zahra"]
}

test "each name is with the camel that wants that ration" {
  tab = at_well("Well of Stars")
  expect tab.texts(css(".camel-0 text")) == ["Zahra", "17"]
  expect tab.texts(css(".camel-1 text")) == ["Idris", "8"]
  expect tab.texts(css(".camel-2 text")) == ["Noor", "16"]
}

test "names are large enough and cover nothing, whether the camels stand or sit" {
  set_time_limit(120s)
  (width, height) = each((1280, 800), (360, 740))
  tab = open_tab("/")
  tab.set_reduced_motion(true)
  tab.resize(width, height)
  for well in Well.all {
    store_journey(tab, Journey { at: well })
    expect_clear_names(tab, well)
    store_journey(tab, journey_at(well, won_by_the_guide(well)))
    expect tab.count(css(".watered")) == well.camels
    expect_clear_names(tab, well)
  }
}

fn expect_clear_names(tab: BrowserTab, well: Well) {
  expect tab.texts(css(".name")) == herd[..well.camels]
  (words, plates) = (tab.bounding_boxes(css(".name")), tab.bounding_boxes(css(".plate")))
  others = tab.bounding_boxes(css(".bubble, .pot"))
  for camel, plate in plates {
    // A line of 12-pixel type is at least this tall.
    expect words[camel].height >= 13.0 and words[camel].width < plate.width
    expect plates.count(other => other.overlaps(plate)) == 1
    expect not others.any(other => other.overlaps(plate) or other.overlaps(words[camel]))
    button = tab.bounding_box(css("[aria-label^={herd[camel]}]"))
    expect is_within(plate, button) and is_within(words[camel], button)
  }
}

fn is_within(inner: BoundingBox, outer: BoundingBox) -> Bool {
  outer.x <= inner.x <= outer.x + outer.width - inner.width
    and outer.y <= inner.y <= outer.y + outer.height - inner.height
}
