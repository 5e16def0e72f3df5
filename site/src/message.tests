// Which message wins, and what ends it.
import test_tabs { css, open_tab }
import ./helpers {
  at_well, make, message, no_jar, not_done, saved_in, store_journey, tally, travel_to, wipe,
}

with test_tabs

const hint = "The guide says: “Fill Amber.”"

test "the reminder to pick up a jar only covers a hint, and travel ends it" {
  tab = open_tab("/")
  tab.click("Hint")
  expect message(tab) == hint
  tab.click("The well")
  expect message(tab) == no_jar
  tab.press("escape")
  expect message(tab) == hint
  for well in ["Lone Palm", "Town Gate"] { travel_to(tab, well) }
  expect message(tab).starts_with("Amber takes 3 liters.")
  tab.click("Hint")
  expect message(tab) == hint and tally(tab) == "1 move"
}

test "another tab's pencil mark ends the news for good, and only its move puts down the jar" {
  first = at_well("Moon Pool")
  for label in ["Hint", "Blue 4", "Amber jar"] { first.click(label) }
  expect message(first) == hint
  second = open_tab("/")
  second.click("Blue 5")
  expect first.texts(css(".penciled")) == ["4", "5"] and first.texts(css(".held text")) == ["3"]
  expect message(first).starts_with("Amber takes 3 liters. Blue takes from 4 to 12.")
  second.click("Blue 5, penciled out")
  expect first.texts(css(".penciled")) == ["4"] and message(first).starts_with("Amber takes")
  make(second, "+B")
  expect first.count(css(".held")) == 0 and tally(first) == "2 moves"
}

test "word of a dropped move only covers the news, but a dropped wipe ends it" {
  tab = at_well("Moon Pool")
  tab.click("Hint")
  var newer = saved_in(tab) else panic("there's a save")
  newer.visits[:moon] = newer.visit(:moon).supposing([none, 9, none, none])
  store_journey(tab, newer, is_heard: false)
  is_wipe = each(false, true)
  if is_wipe { wipe(tab) } else { make(tab, "+A") }
  tab.press("escape")
  expect message(tab) == not_done
  tab.click("The well")
  expect message(tab) == no_jar
  tab.press("escape")
  expect message(tab).starts_with(if is_wipe { "Amber takes 3 liters." } else { hint })
}
