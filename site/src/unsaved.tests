// What becomes of moves and stars that couldn't be saved.
import test_tabs { BrowserTab, css, open_tab }
import ./helpers {
  has_notice, holdings, make, message, opening, serve, stars, suppose, suppositions, tally,
  travel_to, wipe,
}

with test_tabs

fn with_one_unsaved_move() -> BrowserTab {
  tab = open_tab("/")
  tab.set_storage_full(true)
  make(tab, "+A")
  expect has_notice(tab)
  tab.click("Dismiss")
  tab
}

fn with_unsaved_win() -> BrowserTab {
  tab = with_one_unsaved_move()
  make(tab, "AB +A AB -B AB +A AB")
  expect not has_notice(tab)
  serve(tab, "Blue", "Zahra")
  tab
}

fn fill_blue_in_another_tab() {
  second = open_tab("/")
  make(second, "+B")
  expect message(second) == "You filled Blue at the well."
  second.close()
}

test "another tab's journey replaces the moves that weren't saved, and saving goes on from there" {
  set_time_limit(120s)
  tab = with_one_unsaved_move()
  tab.set_storage_full(false)
  fill_blue_in_another_tab()
  expect holdings(tab) == ["0 liters", "B liters"] and tally(tab) == "1 move"
  wipe(tab)
  make(tab, opening)
  serve(tab, "Blue", "Zahra")
  tab.reload()
  expect tab.texts(css(".award")) == ["★★★"] and stars(tab)[0] == "★★★"
  travel_to(tab, "Lone Palm")
  make(tab, "+A")
  tab.reload()
  expect tally(tab) == "1 move"
}

test "a win that isn't saved brings the notice back" {
  set_time_limit(120s)
  expect has_notice(with_unsaved_win())
}

test "stars that were earned while saves failed are kept, whichever tab's game is" {
  set_time_limit(120s)
  tab = with_unsaved_win()
  tab.set_storage_full(false)
  has_second_tab = each(true, false)
  if has_second_tab { fill_blue_in_another_tab() }
  travel_to(tab, "Lone Palm")
  make(tab, "+A")
  expect not has_notice(tab)
  tab.reload()
  expect tally(tab) == "1 move" and stars(tab)[..2] == ["★★★", "☆☆☆"]
  travel_to(tab, "Town Gate")
  if has_second_tab {
    expect holdings(tab) == ["0 liters", "B liters"] and tally(tab) == "1 move"
  } else {
    expect tab.is_visible("The caravan is watered") and tally(tab) == "9 moves"
  }
}

test "a win is there after a reload, if there's room by then" {
  set_time_limit(120s)
  tab = with_unsaved_win()
  tab.set_storage_full(false)
  tab.reload()
  expect stars(tab)[0] == "★★★" and tally(tab) == "9 moves"
}

test "the game goes on when nothing can be saved" {
  tab = open_tab("/")
  tab.set_storage_full(true)
  make(tab, "+B BA")
  expect holdings(tab) == ["3 liters", "B − 3 liters"]
}

test "a game that has outrun its save isn't taken for one that has fallen behind" {
  tab = open_tab("/")
  make(tab, "+B")
  tab.set_storage_full(true)
  make(tab, "BA -A")
  tab.set_storage_full(false)
  make(tab, "BA")
  tab.reload()
  expect tab.texts(css(".statement")) == ["B < 6", "B > 3"]
}

test "after an unsaved win, a wipe and marks leave the notice dismissed, and a reload saves them" {
  set_time_limit(120s)
  tab = with_unsaved_win()
  tab.click("Dismiss")
  tab.click("Start over")
  travel_to(tab, "Moon Pool")
  tab.click("Blue 4")
  suppose(tab, "Blue", "9")
  expect not has_notice(tab)
  tab.set_storage_full(false)
  tab.reload()
  expect tab.texts(css(".penciled")) == ["4"] and suppositions(tab) == "B 9"
  travel_to(tab, "Town Gate")
  expect stars(tab)[0] == "★★★" and tally(tab) == "0 moves"
}
