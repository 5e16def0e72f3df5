import test_tabs { BrowserTab, css, open_tab }
import ./helpers {
  at_well, chalk, make, message, opening, proof_of_five, serve, stars, tally, win_first_well,
}

with test_tabs

test "only a move that shifts water is counted" {
  tab = open_tab("/")
  expect tab.texts(css(".score p")) == ["0 moves", "par 9"]
  make(tab, "+A +A -B BA")
  expect tally(tab) == "1 move"
}

test "a win ends the game, and leads on to the next well" {
  tab = open_tab("/")
  win_first_well(tab)
  expect tab.texts(css(".verdict p")) == ["You took 10 moves. Match the guide's 9 for three stars."]
  expect tab.texts(css(".award")) == ["★★☆"] and tab.is_disabled("Amber jar")
  tab.click("On to Lone Palm")
  expect tab.texts(css(".pot text")) == ["4", "B"] and tab.texts(css(".ration")) == ["8", "5"]
}

test "par earns three stars, which a worse game doesn't take away" {
  tab = open_tab("/")
  make(tab, opening)
  serve(tab, "Blue", "Zahra")
  expect tab.texts(css(".verdict p")) == ["You took 9 moves, just as the guide would."]
  tab.click("Start over")
  win_first_well(tab)
  expect tab.texts(css(".award")) == ["★★☆"] and stars(tab)[0] == "★★★"
}

test "a replay shows par from the start, and can earn more stars" {
  tab = open_tab("/")
  tab.click("Hint")
  make(tab, opening)
  serve(tab, "Blue", "Zahra")
  expect tally(tab) == "10 moves" and stars(tab)[0] == "★★☆"
  tab.click("Start over")
  expect tab.texts(css(".score p")) == ["0 moves", "par 9"]
  make(tab, opening)
  serve(tab, "Blue", "Zahra")
  expect tally(tab) == "9 moves" and stars(tab)[0] == "★★★"
}

test "beating par is noticed" {
  expect verdict(20, 23) == "You took 20 moves, and beat the guide by 3."
}

test "a hint costs one move, however often it's repeated" {
  tab = open_tab("/")
  tab.click("Hint")
  tab.reload()
  tab.click("Hint")
  expect message(tab) == "The guide says: “Fill Amber.”" and tally(tab) == "1 move"
}

test "a hint is still free to hear again after a camel has spat" {
  tab = open_tab("/")
  make(tab, proof_of_five)
  tab.click("Hint")
  hint = message(tab)
  serve(tab, "Amber", "Zahra")
  expect tally(tab) == "10 moves"
  tab.click("Hint")
  expect message(tab) == hint and tally(tab) == "10 moves"
}

test "a wrong ration that's offered twice running costs two moves, even after a reload" {
  tab = open_tab("/")
  make(tab, "{opening} +A")
  for moves in [10, 11] {
    serve(tab, "Amber", "Zahra")
    expect message(tab) == "Zahra spits. Amber has 3 liters, and the ration is 4."
    expect tally(tab) == "{moves} moves"
  }

  tab.reload()
  expect tally(tab) == "11 moves"
}

test "offering an empty jar is free, and the camel doesn't spit" {
  tab = open_tab("/")
  make(tab, opening)
  serve(tab, "Amber", "Zahra")
  expect message(tab) == "Amber has nothing to offer." and tally(tab) == "8 moves"
  expect tab.count(css(".cry")) == 0
  serve(tab, "Blue", "Zahra")
  expect tally(tab) == "9 moves" and tab.texts(css(".award")) == ["★★★"]
}

test "an empty jar waits for the chalk like any other, and leaves a hint paid for" {
  tab = open_tab("/")
  serve(tab, "Amber", "Zahra")
  expect message(tab) == "The camels won't drink until every jar has its size chalked on it."
  expect tally(tab) == "0 moves"
  make(tab, opening)
  tab.click("Hint")
  expect message(tab) == "The guide says: “Take Blue to Zahra.”"
  serve(tab, "Amber", "Zahra")
  tab.click("Hint")
  expect message(tab) == "The guide says: “Take Blue to Zahra.”" and tally(tab) == "9 moves"
}

test "a win that beats the guide says by how much" {
  tab = at_well("Salt Flats", "+C CA -A CB CA BC +B BC AB")
  serve(tab, "Coral", "Zahra")
  make(tab, "+C CB")
  serve(tab, "Coral", "Idris")
  expect tab.texts(css(".verdict p")) == ["You took 13 moves, and beat the guide by 4."]
  expect tab.texts(css(".award")) == ["★★★"]
}

test "half as many moves again as par earn two stars, and one more earns one" {
  set_time_limit(120s)
  tab = open_tab("/")
  make(tab, "{opening} +A -A +A -A +A")
  serve(tab, "Blue", "Zahra")
  expect tally(tab) == "14 moves" and tab.texts(css(".award")) == ["★☆☆"]
  tab.click("Start over")
  make(tab, "{opening} +A -A +A -A")
  serve(tab, "Blue", "Zahra")
  expect tally(tab) == "13 moves" and tab.texts(css(".award")) == ["★★☆"]
}

fn obey_hint(tab: BrowserTab) {
  tab.click("Hint")
  hint = message(tab).replace("The guide says: “", "").replace("”", "").replace(".", "")
  match hint.split(' ').list() {
    ["Pour", from, "into", to] => make(tab, "{from[..1]}{to[..1]}")
    ["Take", jar, "to", camel] => serve(tab, jar, camel)
    ["The", "clues", "leave", "only", size, "for", jar, ..] =>
      chalk(tab, jar, size.to_int() else panic("a size is a number"))
    else => tab.click(hint)
  }
}

test "doing what each hint says wins the last well" {
  set_time_limit(5m)
  tab = at_well("Well of Stars")
  while tab.count(css(".farewell")) == 0 { obey_hint(tab) }

  // There was a hint for each of the guide's 30 moves, and for each of 3 free chalk marks.
  expect tab.texts(css(".score p")) == ["63 moves", "par 30"]
  expect tab.texts(css(".chalked")) == ["11", "18", "13"]
  expect tab.texts(css(".total")) == ["The route ends here, with 1 of 24 stars."]
}
