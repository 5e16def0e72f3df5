import test_tabs { css, open_tab }
import ./helpers { holdings, make, serve, win_first_well }

with test_tabs

test "only a move that shifts water is counted" {
  tab = open_tab("/")
  expect tab.texts(css(".score p")) == ["0 moves", "par 9"]
  make(tab, "+A +A -B BA")
  expect tab.texts(css(".tally")) == ["1 move"]
}

test "a win ends the game, and leads on to the next well" {
  tab = open_tab("/")
  win_first_well(tab)
  expect tab.texts(css(".verdict p")) == ["You took 10 moves. Match the guide's 9 for three stars."]
  expect tab.texts(css(".award")) == ["★★☆"] and tab.is_disabled("Amber jar")
  tab.click("On to Lone Palm")
  expect tab.texts(css(".pot text")) == ["4", "B"] and tab.texts(css(".ration")) == ["8", "5"]
}

test "par earns three stars, which a worse game doesn't take away" {
  tab = open_tab("/")
  make(tab, "+A AB +A AB -B AB +A AB")
  serve(tab, "Blue", "Zahra")
  expect tab.texts(css(".verdict p")) == ["You took 9 moves, just as the guide would."]
  tab.click("Start over")
  win_first_well(tab)
  expect tab.texts(css(".award")) == ["★★☆"] and tab.texts(css(".trail .stars"))[0] == "★★★"
}

test "a game in progress is wiped only if the player agrees" {
  tab = open_tab("/")
  make(tab, "+B BA")
  tab.click("New jars")
  tab.click("Cancel")
  expect holdings(tab) == ["3 liters", "B − 3 liters"]
  tab.click("Start over")
  tab.click("Wipe it")
  expect holdings(tab) == ["0 liters", "0 liters"] and tab.count(css(".statement")) == 0
  expect tab.texts(css(".ration")) == ["4"]
}

test "new jars bring other rations" {
  tab = open_tab("/")
  var rations = Set<List<Text>>()
  for _ in 0..6 {
    tab.click("New jars")
    rations.add(tab.texts(css(".ration")))
  }

  expect rations.size > 1
}

test "beating par is noticed" {
  expect verdict(20, 23) == "You took 20 moves, and beat the guide by 3."
}
