// Striking a size out from the slate.
import test_tabs { BrowserTab, css, open_tab, role }
import ./helpers {
  at_well, chalk, clues, four_clues, holdings, make, message, suppose, suppositions, tally,
  travel_to, wipe,
}

with test_tabs

// At Moon Pool, these leave 7 and 8 for Blue.
const three_jarfuls = "+A AB +A AB +A AB"

// The ledger's struck sizes, such as "B 4, C 9".
fn struck(tab: BrowserTab) -> Text {
  var shown = List<Text>()
  for glaze in ["blue", "coral", "damson"] {
    for size in tab.texts(css(".{glaze} .struck")) {
      shown.push("{glaze[..1].upper_ascii()} {size}")
    }
  }

  shown.join(", ")
}

fn strike_out(tab: BrowserTab, jar: Str, size: Int) {
  suppose(tab, jar, "{size}")
  tab.click("Strike out")
  expect message(tab) == "You struck out {size} for {jar}."
}

fn note_on(tab: BrowserTab, size: Str) -> Text {
  tab.click("{size}, ruled out")
  tab.texts(css(".note")).join("")
}

test "a size that fails a clue is struck by the button, for free, until the well is started over" {
  set_time_limit(120s)
  tab = at_well("Moon Pool", three_jarfuls)
  water = holdings(tab)
  expect clues(tab) == ["Pour 2: B > 6", "Pour 3: B < 9"] and tab.is_disabled("Strike out")
  suppose(tab, "Blue", "7")
  expect tab.is_disabled("Strike out")
  suppose(tab, "Blue", "9")
  expect clues(tab) == ["Pour 2: B > 6 holds", "Pour 3: B < 9 fails"] and struck(tab) == ""
  tab.click("Strike out")
  expect message(tab) == "You struck out 9 for Blue." and struck(tab) == "B 9"
  expect suppositions(tab) == "" and tab.is_disabled("Strike out")
  expect tally(tab) == "6 moves" and holdings(tab) == water

  // It takes the place of a pencil mark, and leaves a hint paid for.
  tab.click("Blue 4")
  expect tab.texts(css(".penciled")) == ["4"]
  tab.click("Hint")
  strike_out(tab, "Blue", 4)
  expect struck(tab) == "B 4, B 9" and tab.count(css(".penciled")) == 0
  tab.click("Hint")
  expect tally(tab) == "7 moves"
  suppose(tab, "Blue", "9")
  expect clues(tab)[1] == "Pour 3: B < 9 fails" and tab.is_disabled("Strike out")

  tab.reload()
  travel_to(tab, "Jackal's Rest")
  expect struck(tab) == ""
  travel_to(tab, "Moon Pool")
  second = open_tab("/")
  for shown in [tab, second] { expect struck(shown) == "B 4, B 9" }
  wipe(tab, button: each("Start over", "New jars"))
  for shown in [tab, second] { expect struck(shown) == "" }
}

test "a pour strikes no supposed size, and striking out all but one size chalks nothing" {
  set_time_limit(120s)
  tab = at_well("Moon Pool", three_jarfuls)
  suppose(tab, "Blue", "7")
  make(tab, "-B AB +A AB +A AB")
  expect clues(tab)[1] == "Pour 6: B > 7 fails" and struck(tab) == ""
  tab.click("Strike out")
  expect struck(tab) == "B 7"
  for size in [4, 5, 6, 9, 10, 11, 12] { strike_out(tab, "Blue", size) }
  expect struck(tab) == "B 4, B 5, B 6, B 7, B 9, B 10, B 11, B 12"
  expect tab.count(css(".chalked")) == 0 and tally(tab) == "12 moves"
  chalk(tab, "Blue", 8)
  expect tab.texts(css(".chalked")) == ["8"] and tally(tab) == "12 moves"
}

test "a size that the pours rule out can't be struck out unless one clue fails" {
  set_time_limit(120s)
  tab = at_well("Well of Stars", four_clues)
  suppose(tab, "Blue", "12")
  expect not tab.has_text(css(".slate"), "fails") and tab.is_disabled("Strike out")
  suppose(tab, "Blue", "13")
  expect clues(tab)[0] == "Pour 4: C = B + 7 fails"
  tab.focus("Suppose a size for Blue")
  for name in ["shift+tab", each("enter", "space")] { tab.press(name) }
  expect tab.is_focused("Suppose a size for Blue") and suppositions(tab) == ""
  expect struck(tab) == "B 13" and tally(tab) == "14 moves"
  expect note_on(tab, "Blue 13") == "Blue can't take 13. Pour 4 ruled that out."
}

test "a chalk mark can make a clue fail, and the ledger names the pour that ruled the size out" {
  set_time_limit(120s)
  tab = at_well("Jackal's Rest", "+B BC BA +B BA -C BC AB +A AB +A AB BA -C BC")
  suppose(tab, "Coral", "10")
  expect not tab.has_text(css(".slate"), "fails") and tab.is_disabled("Strike out")
  chalk(tab, "Blue", 11)
  expect clues(tab) == ["Pour 4: C = 9 fails"]
  tab.click("Strike out")
  expect message(tab) == "You struck out 10 for Coral."
  expect tab.texts(css(".coral .struck")) == ["10"] and tally(tab) == "15 moves"
  expect note_on(tab, "Coral 10") == "Coral can't take 10. Pour 7 ruled that out."
}

test "one press strikes each size that fails by itself, and leaves the other suppositions" {
  set_time_limit(120s)
  tab = at_well("Well of Stars", four_clues)

  // Blue really takes 11. The clue fails only for the two sizes together.
  suppose(tab, "Blue", "11")
  suppose(tab, "Coral", "17")
  expect clues(tab)[0] == "Pour 4: C = B + 7 fails" and tab.is_disabled("Strike out")

  suppose(tab, "Damson", "19")
  suppose(tab, "Coral", "8")
  tab.click("Strike out")
  expect message(tab) == "You struck out 8 for Coral. You struck out 19 for Damson."
  expect struck(tab) == "C 8, D 19" and suppositions(tab) == "B 11"

  // A size that's struck already stays supposed.
  suppose(tab, "Coral", "8")
  strike_out(tab, "Blue", 19)
  expect struck(tab) == "B 19, C 8, D 19" and suppositions(tab) == "C 8"
}

test "a struck size stays struck once its clue has left the slate, in both tabs" {
  set_time_limit(120s)
  (first, second) = (at_well("Moon Pool", three_jarfuls), open_tab("/"))
  strike_out(first, "Blue", 5)
  expect struck(second) == "B 5" and suppositions(second) == ""
  make(second, "-B AB +A AB +A AB")
  strike_out(second, "Blue", 7)
  second.click("Rub out")
  expect clues(first) == ["Pour 3: B < 9", "Pour 6: B > 7"]
  for tab in [first, second] { expect struck(tab) == "B 5, B 7" }
  expect note_on(first, "Blue 5") == "Blue can't take 5. Pour 2 ruled that out."
}

test "a strike's message replaces the reminder to pick up a jar" {
  tab = at_well("Moon Pool", "+A AB +A AB")
  tab.click("The well")
  strike_out(tab, "Blue", 4)
}

test "after a press by mouse or finger, the shortcuts still work" {
  set_time_limit(120s)
  tab = at_well("Moon Pool", "+A AB +A AB")
  suppose(tab, "Blue", "4")
  if each(false, true) { tab.tap("Strike out") } else { tab.click("Strike out") }
  expect struck(tab) == "B 4" and not tab.is_focused("Suppose a size for Blue")
  for name in ["a", "f"] { tab.press(name) }
  expect message(tab) == "You filled Amber at the well."
}

test "the rules mention the button" {
  tab = open_tab("/")
  tab.click("How to play")
  expect tab.has_text(role(:dialog), "“Strike out”")
}

test "a day well has no such button" {
  tab = at_well("Salt Flats", "+B BC +A AC")
  suppose(tab, "Blue", "7")
  expect clues(tab) == ["Pour 2: B + 3 < C fails"]
  expect tab.texts(css(".slate button")) == ["Rub out"]
}

// The page wrote this before it had the button.
const older_save = `{"at":"moon","visits":[["moon",{"seed":4,"acts":[{"move":{"fill":0}},`
  + `{"move":{"pour":[0,1]}},{"move":{"fill":0}},{"move":{"pour":[0,1]}}],`
  + `"penciled":[{"jar":1,"size":4}],"supposed":[null,5,null,null],"stars":0}]]}`

test "a journey that was saved before the button opens whole, with nothing struck" {
  tab = open_tab("/")
  tab.store(:local, "journey", older_save, is_heard: false)
  tab.reload()
  expect tab.count(css(".toast")) == 0 and tab.texts(css(".penciled")) == ["4"]
  expect suppositions(tab) == "B 5" and struck(tab) == ""
  tab.click("Strike out")
  expect struck(tab) == "B 5" and tally(tab) == "4 moves" and tab.texts(css(".penciled")) == ["4"]
}
