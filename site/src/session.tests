import test_tabs { css, open_tab }
import ./helpers {
  at_well, chalk, holdings, journey_at, make, message, not_done, proof_of_five, serve, stars,
  store_journey, tally, win_first_well, wipe,
}

with test_tabs

test "each well keeps its own game, even after a reload" {
  tab = open_tab("/")
  make(tab, "+B BA")
  helpers.travel_to(tab, "Salt Flats")
  make(tab, "+C")
  tab.reload()
  expect holdings(tab) == ["0 liters", "0 liters", "C liters"]
  helpers.travel_to(tab, "Town Gate")
  expect holdings(tab) == ["3 liters", "B − 3 liters"] and tab.texts(css(".statement")) == ["B > 3"]
}

test "a jar in hand and a chosen size aren't carried to the next well" {
  tab = at_well("Great Mirage")
  tab.click("Damson 18")
  tab.click("Damson jar")
  helpers.travel_to(tab, "Town Gate")
  expect tab.texts(css(".note p")) == ["Choose a size to see where it stands."]
  tab.click("Blue jar")
  expect tab.texts(css(".held text")) == ["B"]
}

test "a win puts its stars on the route" {
  tab = open_tab("/")
  win_first_well(tab)
  tab.reload()
  expect stars(tab)[..2] == ["★★☆", "☆☆☆"]
  expect message(tab) == "Every camel here has had its ration."
}

test "two tabs play one game" {
  (first, second) = (open_tab("/"), open_tab("/"))
  second.click("Amber jar")
  make(first, "+B")
  make(second, "BA")
  make(first, "-A")
  expect holdings(first) == ["0 liters", "B − 3 liters"] and holdings(second) == holdings(first)
}

test "a tab that slept through another's moves doesn't erase them" {
  tab = open_tab("/")
  other = open_tab("/", browser: "other")
  tab.click("Hint")
  make(other, "+B BA -A BA")
  tab.store(:local, "journey", other.stored(:local, "journey") else "", is_heard: false)
  make(tab, "+A")
  expect holdings(tab) == holdings(other) and message(tab) == not_done
  tab.reload()
  expect tab.texts(css(".statement")) == ["B < 6", "B > 3"]
}

test "agreeing to start over doesn't wipe the new jars that another tab has dealt since" {
  (first, second) = (open_tab("/"), open_tab("/"))
  make(first, "+B BA")
  first.click("Start over")
  wipe(second, button: "New jars")
  make(second, "+A AB")
  first.click("Wipe it")
  expect holdings(second) == ["0 liters", "3 liters"]
}

test "a refused guess isn't explained once another tab has wiped the pour that refuted it" {
  (first, second) = (at_well("Moon Pool", "+A AB +A AB"), open_tab("/"))
  chalk(first, "Blue", 4)
  expect message(first) == "Blue can't take 4. Pour 2 ruled that out."
  first.click("Blue 4, ruled out")
  wipe(second)
  expect message(first).starts_with("Amber takes 3 liters.")
  expect first.count(css(".struck")) == 0 and first.count(css(".size")) == 9
}

test "a hint doesn't follow the player to a game that's won" {
  (first, second) = (open_tab("/"), open_tab("/"))
  make(first, "{proof_of_five} AB")
  first.click("Hint")
  serve(second, "Blue", "Zahra")
  expect message(first) == "Every camel here has had its ration."
  helpers.travel_to(first, "Lone Palm")
  first.click("Hint")
  helpers.travel_to(first, "Town Gate")
  expect message(first) == "Every camel here has had its ration."
}

test "a save whose acts name jars and camels that weren't dealt still opens" {
  tab = open_tab("/")
  acts: List<Act> = [
    :move(:fill(1)),
    :move(:pour(1, 3)),
    :move(:pour(1, 1)),
    :move(:fill(2)),
    :offer(3, 2),
    :chalk(Guess { jar: 3, size: 20 }),
    :chalk(Guess { jar: 1, size: 5 }),
  ]
  store_journey(tab, journey_at(:gate, Visit { seed: Well.gate.first_seed, acts }))
  tab.reload()
  expect holdings(tab) == ["0 liters", "B liters"] and tab.count(css(".statement, .chalked")) == 0
}

// The first well's shortest win, with `slips` just before the drink.
fn win_with(slips: List<Act>) -> List<Act> {
  jarful: List<Act> = [:move(:fill(0)), :move(:pour(0, 1))]
  jarful + jarful + [:move(:empty(1)), :move(:pour(0, 1))] + jarful + slips + [:offer(1, 0)]
}

test "a saved win that paid for an empty offer gets its move back, and just the stars that it cost" {
  set_time_limit(120s)
  (has_hint, moves, earned) = each((false, "9 moves", "★★★"), (true, "10 moves", "★★☆"))
  acts = win_with(if has_hint { [:offer(0, 0), :ask] } else { [:offer(0, 0)] })
  var journey = Journey { at: :palm }
  journey.visits[:gate] = Visit { seed: Well.gate.first_seed, acts, stars: 2 }
  tab = open_tab("/")
  store_journey(tab, journey)
  tab.reload()
  expect stars(tab)[..2] == [earned, "☆☆☆"]
  helpers.travel_to(tab, "Town Gate")
  expect tally(tab) == moves and tab.texts(css(".award")) == [earned]
  tab.click("Start over")
  tab.reload()
  expect stars(tab)[0] == earned
}

test "the game goes on when nothing can be saved" {
  tab = open_tab("/")
  tab.set_storage_full(true)
  make(tab, "+B BA")
  expect holdings(tab) == ["3 liters", "B − 3 liters"]
}

test "a game that has outrun its save isn't taken for one that has fallen behind" {
  tab = open_tab("/")
  make(tab, "+B")
  tab.set_storage_full(true)
  make(tab, "BA -A")
  tab.set_storage_full(false)
  make(tab, "BA")
  tab.reload()
  expect tab.texts(css(".statement")) == ["B < 6", "B > 3"]
}

test "a damaged save starts the journey afresh" {
  tab = open_tab("/")
  tab.store(:local, "journey", `{"at":"atlantis"}`)
  tab.reload()
  make(tab, "+A")
  expect holdings(tab) == ["3 liters", "0 liters"]
}
