import test_tabs { BrowserTab, css, open_tab, role }
import ./helpers {
  at_well, chalk, clues, four_clues, holdings, make, message, open_touch_screen, stars, suppose,
  suppositions, tally, travel_to, wipe,
}

with test_tabs

const nothing_yet = "Nothing to reckon with yet."

fn verdicts(tab: BrowserTab) -> List<Text> {
  List.filled_by(
    clues(tab).size,
    at => tab.texts(css(".slate li:nth-child({at + 1}) .beside")).join(""),
  )
}

fn latest_line(tab: BrowserTab) -> Text { tab.texts(css(".statement"))[0] }

test "a sharper clue replaces an older one, and the slate goes with the last chalk mark" {
  set_time_limit(120s)
  tab = at_well("Moon Pool", "+A AB")
  expect tab.is_visible(nothing_yet) and clues(tab).is_empty()
  make(tab, "+A AB +A AB -B AB +A AB")
  expect clues(tab) == ["Pour 2: B > 6", "Pour 3: B < 9"] and not tab.is_visible(nothing_yet)
  suppose(tab, "Blue", "9")
  expect verdicts(tab) == ["holds", "fails"]
  suppose(tab, "Blue", "7")
  expect verdicts(tab) == ["holds", "holds"]
  make(tab, "+A AB")
  expect latest_line(tab) == "2B > 15"
  expect clues(tab) == ["Pour 3: B < 9 holds", "Pour 6: B > 7 fails"]
  expect tally(tab) == "12 moves" and tab.count(css(".struck, .penciled, .chalked")) == 0
  expect tab.count(role(:region, "Slate")) == 1
  chalk(tab, "Blue", 8)
  expect tab.count(role(:region, "Slate")) == 0
}

test "a size that the player chalks is put into the clues" {
  set_time_limit(120s)
  tab = at_well("Jackal's Rest", "+B BC BA")
  expect clues(tab) == ["Pour 1: B > C", "Pour 2: B < C + 4"]
  make(tab, "+B BA -C BC")
  expect latest_line(tab) == "2B = 2C + 4" and clues(tab) == ["Pour 4: B = C + 2"]
  make(tab, "AB +A AB +A AB BA -C BC")
  expect clues(tab) == ["Pour 4: B = C + 2", "Pour 7: B < 12", "Pour 9: C > 8"]
  suppose(tab, "Blue", "12")
  suppose(tab, "Coral", "10")
  expect verdicts(tab) == ["holds", "fails", "holds"]
  chalk(tab, "Blue", 11)
  expect suppositions(tab) == "C 10" and tab.count(css("select")) == 1
  expect clues(tab) == ["Pour 4: C = 9 fails"] and tally(tab) == "15 moves"
}

test "so is a size that a pour chalks by day" {
  tab = at_well("Salt Flats", "+B BC +A AC")
  expect clues(tab) == ["Pour 2: B + 3 < C"]
  suppose(tab, "Blue", "5")
  expect clues(tab) == ["Pour 2: B + 3 < C leaves C > 8"]
  make(tab, "+B BA BC")
  expect latest_line(tab) == "2B < C" and tab.texts(css(".blue .chalked")) == ["4"]
  expect clues(tab) == ["Pour 4: C > 8"] and suppositions(tab) == ""
}

test "what's left of each clue is shown beside it, until it's rubbed out" {
  set_time_limit(120s)
  tab = at_well("Well of Stars", four_clues)
  written: List<Text> = [
    "Pour 4: C = B + 7",
    "Pour 6: D < 14",
    "Pour 9: B + 14 < 2D",
    "Pour 11: B + 4 > D",
  ]
  expect latest_line(tab) == "2B + 7 > 2D" and clues(tab) == written
  suppose(tab, "Blue", "11")
  expect verdicts(tab) == ["C = 18", "", "D > 12", "D < 15"]
  suppose(tab, "Blue", "13")
  expect verdicts(tab) == ["fails", "", "D > 13", "D < 17"]
  suppose(tab, "Damson", "19")
  tab.click("Rub out")
  expect clues(tab) == written and suppositions(tab) == "" and tally(tab) == "14 moves"
}

test "a struck size can be supposed, and the keyboard alone can change it" {
  set_time_limit(120s)
  tab = at_well("Great Mirage", "+B BC +D CB BA DC -B CB -A DA")
  expect clues(tab) == ["Pour 1: B > C", "Pour 6: D > C + 6"]
  suppose(tab, "Coral", "12")
  expect tab.is_visible("Coral 12, ruled out") and verdicts(tab) == ["B > 12", "fails"]
  tab.focus("Rub out")
  for name in ["tab", "tab", "up"] { tab.press(name) }
  expect suppositions(tab) == "C 11" and verdicts(tab) == ["B > 11", "D > 17"]
  expect tab.is_visible("145 possibilities left") and tally(tab) == "10 moves"
  expect holdings(tab)[3] == "D − C − 6 liters"
}

test "supposing is free, leaves a hint paid for, and proves nothing" {
  set_time_limit(120s)
  tab = at_well("Well of Stars", "+B BC +D DC CB BA AD")
  expect clues(tab) == ["Pour 5: B + 7 = C"]
  tab.click("Hint")
  rest_of_page = css(".message, .scene, .tags, .score, .book")
  before = tab.texts(rest_of_page)
  suppose(tab, "Blue", "9")
  suppose(tab, "Coral", "16")
  suppose(tab, "Damson", "8")
  expect tab.texts(rest_of_page) == before
  tab.click("Hint")
  expect verdicts(tab) == ["holds"] and tally(tab) == "8 moves"
  chalk(tab, "Blue", 9)
  expect message(tab) == "Blue might take 9, but the pours allow another size too."
  expect tally(tab) == "9 moves" and suppositions(tab) == "B 9, C 16, D 8"
  suppose(tab, "Blue", "?")
  expect verdicts(tab) == ["B = 9"]

  // They're saved for this well alone, until it's started over.
  tab.reload()
  travel_to(tab, "Great Mirage")
  expect suppositions(tab) == ""
  travel_to(tab, "Well of Stars")
  second = open_tab("/")
  for shown in [tab, second] { expect suppositions(shown) == "C 16, D 8" }
  wipe(tab)
  for shown in [tab, second] {
    expect suppositions(shown) == "" and shown.is_visible(nothing_yet)
  }
}

// The page wrote this before it had a slate.
const older_save = `{"at":"moon","visits":[["gate",{"seed":11,"acts":[{"move":{"fill":1}},`
  + `{"move":{"pour":[1,0]}},{"move":{"empty":0}},{"move":{"pour":[1,0]}},{"move":{"fill":1}},`
  + `{"move":{"pour":[1,0]}},{"move":{"empty":0}},{"move":{"pour":[1,0]}},{"move":{"pour":[0,1]}},`
  + `{"offer":[1,0]}],"penciled":[],"stars":2}],["moon",{"seed":4,"acts":[{"move":{"fill":0}},`
  + `{"move":{"pour":[0,1]}},{"move":{"fill":0}},{"move":{"pour":[0,1]}}],`
  + `"penciled":[{"jar":1,"size":4}],"stars":0}]]}`

test "a journey that was saved before the slate opens whole, with nothing supposed" {
  tab = open_tab("/")
  tab.store(:local, "journey", older_save, is_heard: false)
  tab.reload()
  expect tally(tab) == "4 moves" and tab.texts(css(".penciled")) == ["4"]
  expect stars(tab)[0] == "★★☆" and tab.count(css(".toast")) == 0
  expect clues(tab) == ["Pour 2: B > 6"] and suppositions(tab) == ""
  travel_to(tab, "Town Gate")
  expect tally(tab) == "10 moves" and tab.is_visible("The caravan is watered")
}

test "no key that's pressed while choosing a size moves a jar or serves a camel" {
  set_time_limit(120s)
  tab = at_well("Well of Stars", "+B")
  tab.click("Blue jar")
  tab.focus("Suppose a size for Coral")
  is_list_open = each(false, true)
  if is_list_open { tab.press("space") }
  for name in ["1", "3", "2", "a", "b", "c", "d", "e", "f", "h"] { tab.press(name) }
  if is_list_open { tab.press("enter") }
  expect suppositions(tab) == "C 13" and tab.texts(css(".held text")) == ["B"]
  expect tally(tab) == "1 move" and message(tab) == "You filled Blue at the well."
}

test "a penciled size can be supposed, and rubbed out by a finger or a key" {
  tab = at_well("Moon Pool", "+A AB +A AB")
  tab.click("Blue 4")
  suppose(tab, "Blue", "4")
  expect verdicts(tab) == ["fails"] and tab.texts(css(".pot text")) == ["B", "3"]
  if each(false, true) { tab.tap("Rub out") } else { tab.press_in("Rub out", "enter") }
  expect verdicts(tab) == [""] and tab.texts(css(".penciled")) == ["4"]
}

test "the whole slate is in sight with the whole picture, on a desk or a phone" {
  set_time_limit(120s)
  (well, moves, count) = each(
    ("Well of Stars", four_clues, 4),
    ("Great Mirage", "+C CB +A AB -B AB +D +A DB BC -B DB -A +B CD", 5),
  )

  // A touch screen gets taller buttons.
  tab = if each(false, true) { open_touch_screen() } else { open_tab("/") }
  travel_to(tab, well)
  make(tab, moves)
  suppose(tab, "Coral", "11")
  expect clues(tab).size == count and tab.bounding_box(css(".page")).y == 0.0
  expect_in_sight(tab, 800.0)
  tab.resize(360, 740)
  tab.scroll_by(css(".message"), 0.0, tab.bounding_box(css(".message")).y)
  expect_in_sight(tab, 740.0)
}

test "they're in sight together after a strike too, even under its longest message" {
  set_time_limit(120s)
  (moves, count) =
    each((four_clues, 4), ("+D +A DC CD DC +D AB DA DB BC AD +A DB -A CD -C BC -D CD +B BD", 5))
  tab = open_touch_screen()
  travel_to(tab, "Well of Stars")
  make(tab, moves)
  for (jar, size) in [("Blue", "19"), ("Coral", "8"), ("Damson", "19")] { suppose(tab, jar, size) }
  tab.press_in("Strike out", "enter")
  expect message(tab)
    == "You struck out 19 for Blue. You struck out 8 for Coral. You struck out 19 for Damson."
  expect clues(tab).size == count and tab.bounding_box(css(".page")).y == 0.0
  expect_in_sight(tab, 800.0)
  tab.resize(360, 740)
  tab.scroll_by(css(".message"), 0.0, tab.bounding_box(css(".message")).y)
  expect_in_sight(tab, 740.0)
}

// The message stays at the top of the window, and would cover whatever is under it.
fn expect_in_sight(tab: BrowserTab, window_height: F64) {
  words = tab.bounding_box(css(".message"))
  (picture, board) = (tab.bounding_box(css(".scene")), tab.bounding_box(css(".slate")))
  for box in [picture, board] {
    expect box.y >= words.y + words.height and box.y + box.height <= window_height
  }

  expect not picture.overlaps(board) and not tab.overflows_horizontally(css("html, .slate"))
}

test "the rules explain the slate" {
  tab = open_tab("/")
  tab.click("How to play")
  expect tab.is_visible("Reckon on the slate") and tab.has_text(role(:dialog), "Supposing is free.")
}
