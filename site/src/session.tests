import test_tabs { css, open_tab }
import ./helpers { at_well, holdings, make, message, stars, store_journey, tally, win_first_well }

with test_tabs

test "each well keeps its own game, even after a reload" {
  tab = open_tab("/")
  make(tab, "+B BA")
  helpers.travel_to(tab, "Salt Flats")
  make(tab, "+C")
  tab.reload()
  expect holdings(tab) == ["0 liters", "0 liters", "C liters"]
  helpers.travel_to(tab, "Town Gate")
  expect holdings(tab) == ["3 liters", "B − 3 liters"] and tab.texts(css(".statement")) == ["B > 3"]
}

test "a jar in hand and a chosen size aren't carried to the next well" {
  tab = at_well("Great Mirage")
  tab.click("Damson 18")
  tab.click("Damson jar")
  helpers.travel_to(tab, "Town Gate")
  expect tab.texts(css(".note p")) == ["Choose a size to see where it stands."]
  tab.click("Blue jar")
  expect tab.texts(css(".held text")) == ["B"]
}

test "a win puts its stars on the route" {
  tab = open_tab("/")
  win_first_well(tab)
  tab.reload()
  expect stars(tab)[..2] == ["★★☆", "☆☆☆"]
  expect message(tab) == "Every camel here has had its ration."
}

// The first well's shortest win, with `slips` just before the drink.
fn win_with(slips: List<Act>) -> List<Act> {
  jarful: List<Act> = [:move(:fill(0)), :move(:pour(0, 1))]
  jarful + jarful + [:move(:empty(1)), :move(:pour(0, 1))] + jarful + slips + [:offer(1, 0)]
}

test "a saved win that paid for an empty offer gets its move back, and just the stars that it cost" {
  set_time_limit(120s)
  (has_hint, moves, earned) = each((false, "9 moves", "★★★"), (true, "10 moves", "★★☆"))
  acts = win_with(if has_hint { [:offer(0, 0), :ask] } else { [:offer(0, 0)] })
  var journey = Journey { at: :palm }
  journey.visits[:gate] = Visit { seed: Well.gate.first_seed, acts, stars: 2 }
  tab = open_tab("/")
  store_journey(tab, journey)
  tab.reload()
  expect stars(tab)[..2] == [earned, "☆☆☆"]
  helpers.travel_to(tab, "Town Gate")
  expect tally(tab) == moves and tab.texts(css(".award")) == [earned]
  tab.click("Start over")
  tab.reload()
  expect stars(tab)[0] == earned
}
