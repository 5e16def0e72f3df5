import test_tabs { BrowserTab, css, open_tab, role }
import ./helpers { make, travel_to }

with test_tabs

const nothing_yet = "Nothing to reckon with yet."

fn at_well(well: Str, moves: Str) -> BrowserTab {
  tab = open_tab("/")
  travel_to(tab, well)
  make(tab, moves)
  tab
}

// Each clue, as a screen reader has it.
fn clues(tab: BrowserTab) -> List<Text> { tab.texts(css(".slate li")) }

fn latest_line(tab: BrowserTab) -> Text { tab.texts(css(".statement"))[0] }

fn chalk_blue(tab: BrowserTab, size: Int) {
  tab.double_click("Blue {size}")
  tab.click("Chalk {size} on Blue")
}

test "a sharper clue replaces an older one, and the slate goes with the last chalk mark" {
  set_time_limit(120s)
  tab = at_well("Moon Pool", "+A AB")
  expect tab.is_visible(nothing_yet) and clues(tab).is_empty()
  make(tab, "+A AB +A AB -B AB +A AB")
  expect clues(tab) == ["Pour 2: B > 6", "Pour 3: B < 9"] and not tab.is_visible(nothing_yet)
  make(tab, "+A AB")
  expect latest_line(tab) == "2B > 15"
  expect clues(tab) == ["Pour 3: B < 9", "Pour 6: B > 7"]
  expect tab.count(role(:region, "Slate")) == 1
  chalk_blue(tab, 8)
  expect tab.count(role(:region, "Slate")) == 0
}

test "a size that the player chalks is put into the clues" {
  set_time_limit(120s)
  tab = at_well("Jackal's Rest", "+B BC BA")
  expect clues(tab) == ["Pour 1: B > C", "Pour 2: B < C + 4"]
  make(tab, "+B BA -C BC")
  expect latest_line(tab) == "2B = 2C + 4" and clues(tab) == ["Pour 4: B = C + 2"]
  make(tab, "AB +A AB +A AB BA -C BC")
  expect clues(tab) == ["Pour 4: B = C + 2", "Pour 7: B < 12", "Pour 9: C > 8"]
  chalk_blue(tab, 11)
  expect clues(tab) == ["Pour 4: C = 9"]
}

test "so is a size that a pour chalks by day" {
  tab = at_well("Salt Flats", "+B BC +A AC")
  expect clues(tab) == ["Pour 2: B + 3 < C"]
  make(tab, "+B BA BC")
  expect latest_line(tab) == "2B < C" and tab.texts(css(".blue .chalked")) == ["4"]
  expect clues(tab) == ["Pour 4: C > 8"]
}
