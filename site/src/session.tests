import test_tabs { css, open_tab }
import ./helpers { at_well, holdings, make, message, note, stars, win_first_well }

with test_tabs

test "each well keeps its own game, even after a reload" {
  tab = open_tab("/")
  make(tab, "+B BA")
  helpers.travel_to(tab, "Salt Flats")
  make(tab, "+C")
  tab.reload()
  expect holdings(tab) == ["0 liters", "0 liters", "C liters"]
  helpers.travel_to(tab, "Town Gate")
  expect holdings(tab) == ["3 liters", "B − 3 liters"] and tab.texts(css(".statement")) == ["B > 3"]
}

test "a jar in hand and a chosen size aren't carried to the next well" {
  tab = at_well("Great Mirage")
  tab.click("Damson 18")
  tab.click("Damson jar")
  helpers.travel_to(tab, "Town Gate")
  expect note(tab) == "Choose a size to see where it stands."
  tab.click("Blue jar")
  expect tab.texts(css(".held text")) == ["B"]
}

test "a win puts its stars on the route" {
  tab = open_tab("/")
  win_first_well(tab)
  tab.reload()
  expect stars(tab)[..2] == ["★★☆", "☆☆☆"]
  expect message(tab) == "Every camel here has had its ration."
}
