import test_tabs { css, open_tab }
import ./helpers { holdings, make, win_first_well }

with test_tabs

test "each well keeps its own game, even after a reload" {
  tab = open_tab("/")
  make(tab, "+B BA")
  helpers.travel_to(tab, "Salt Flats")
  make(tab, "+C")
  tab.reload()
  expect holdings(tab) == ["0 liters", "0 liters", "C liters"]
  helpers.travel_to(tab, "Town Gate")
  expect holdings(tab) == ["3 liters", "B − 3 liters"] and tab.texts(css(".statement")) == ["B > 3"]
}

test "a jar in hand and a chosen size aren't carried to the next well" {
  tab = open_tab("/")
  helpers.travel_to(tab, "Great Mirage")
  tab.click("Damson 18")
  tab.click("Damson jar")
  helpers.travel_to(tab, "Town Gate")
  expect tab.texts(css(".note p")) == ["Choose a size to see where it stands."]
  tab.click("Blue jar")
  expect tab.texts(css(".held text")) == ["B"]
}

test "a win puts its stars on the route" {
  tab = open_tab("/")
  win_first_well(tab)
  tab.reload()
  expect tab.texts(css(".trail .stars"))[..2] == ["★★☆", "☆☆☆"]
  expect helpers.message(tab) == "Every camel here has had its ration."
}

test "two tabs play one game" {
  (first, second) = (open_tab("/"), open_tab("/"))
  second.click("Amber jar")
  make(first, "+B")
  make(second, "BA")
  make(first, "-A")
  expect holdings(first) == ["0 liters", "B − 3 liters"] and holdings(second) == holdings(first)
}

test "the game goes on when nothing can be saved" {
  tab = open_tab("/")
  tab.set_storage_full(true)
  make(tab, "+B BA")
  expect holdings(tab) == ["3 liters", "B − 3 liters"]
}

test "a damaged save starts the journey afresh" {
  tab = open_tab("/")
  tab.store(:local, "journey", `{"at":"atlantis"}`)
  tab.reload()
  make(tab, "+A")
  expect holdings(tab) == ["3 liters", "0 liters"]
}
