import test_tabs { css, open_tab }
import ./helpers { at_well, chalk, holdings, make, message, note, suppose, tally, wipe }

with test_tabs

// At the Moon Pool, Amber takes 3 and Blue 8. These show that 6 < B < 9, and then that 2B > 15.
const first_clues = "+B BA -A BA -A BA"
const last_clue = "+B BA -A BA -A BA"

test "by night, the page gives the statements and none of their conclusions" {
  tab = at_well("Moon Pool", "{first_clues} {last_clue}")
  expect tab.texts(css("li:not(.old) .statement")) == ["2B > 15", "B < 9", "B > 6"]
  expect tab.texts(css("li:not(.old) .lesson")) == ["A clue", "A clue", "A clue"]
  expect tab.texts(css(".standing")) == ["The scribe is asleep"]
  expect tab.count(css(".struck, .chalked")) == 0 and holdings(tab)[1] == "2B − 15 liters"

  for label in ["Blue 8", "Blue 8, penciled out", "Chalk 8 on Blue"] { tab.click(label) }
  expect message(tab) == "Well reckoned! Blue takes exactly 8 liters. Now water the camels."
  expect tab.texts(css(".chalked")) == ["8"] and tab.count(css(".struck")) == 8
  expect holdings(tab)[1] == "1 liter"
}

test "a guess that isn't proven gets the same answer whether it's right or wrong" {
  tab = at_well("Moon Pool", first_clues)
  for size in [7, 8] {
    chalk(tab, "Blue", size)
    expect message(tab) == "Blue might take {size}, but the pours allow another size too."
  }

  expect tab.count(css(".struck, .chalked")) == 0
}

test "a guess that contradicts a pour is struck, and can't be made again" {
  tab = at_well("Moon Pool", first_clues)
  chalk(tab, "Blue", 9)
  expect message(tab) == "Blue can't take 9. Pour 3 ruled that out."
  expect tab.texts(css(".struck")) == ["9"]
  tab.click("Blue 9, ruled out")
  expect tab.count(css(".note button")) == 0
}

test "pencil marks are the player's own: they're free, may be wrong, and last until the ledger is wiped" {
  tab = at_well("Moon Pool")
  tab.click("Blue 4")
  tab.click("Blue 8")
  make(tab, "+B")
  tab.reload()
  expect tab.texts(css(".penciled")) == ["4", "8"] and tab.count(css(".struck")) == 0
  expect tally(tab) == "1 move"
  wipe(tab)
  expect tab.count(css(".penciled")) == 0
}

test "a chosen size outlasts moves, and its note keeps up with them" {
  tab = open_tab("/")
  tab.click("Blue 5")
  make(tab, "+A AB +A AB")
  expect note(tab) == "Blue could still take 5."
  make(tab, "-B AB +A AB")
  expect note(tab) == "Blue takes exactly 5 liters."
}

test "striking out the chosen size takes back the offer to chalk it" {
  tab = at_well("Moon Pool", "+A AB +A AB +A AB")
  tab.double_click("Blue 9")
  expect tab.texts(css(".note button")) == ["Chalk 9 on Blue"]
  suppose(tab, "Blue", "9")
  tab.click("Strike out")
  expect tab.count(css(".note button")) == 0 and tally(tab) == "6 moves"
  expect note(tab) == "Blue can't take 9. Pour 3 ruled that out."
}
