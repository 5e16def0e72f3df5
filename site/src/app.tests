import test_tabs { BrowserTab, css, open_tab }
import ./helpers { at_well, holdings, make, message, proof_of_five, serve, tally, travel_to }

with test_tabs

test "the journey begins by day" {
  tab = open_tab("/")
  expect tab.count(css(".sun")) > 0 and tab.count(css(".star")) == 0
}

test "Town Gate is won just as the README tells it" {
  tab = open_tab("/")
  expect message(tab).starts_with("Amber takes 3 liters. Blue takes from 4 to 8.")
  for (moves, ending, statement, lesson, in_amber) in [
    ("+A AB", "ran dry", "B > 3", "Nothing new", "0 liters"),
    ("+A AB", "brimmed", "B < 6", "Rules out 6–8 for Blue", "6 − B liters"),
    ("-B AB", "ran dry", "2B > 6", "Nothing new", "0 liters"),
    ("+A AB", "ran dry", "2B > 9", "Rules out 4 for Blue", "0 liters"),
  ] {
    make(tab, moves)
    expect tab.texts(css(".book li:first-child :is(.event, .statement, .lesson)"))
      == ["Amber into Blue: {ending}", statement, lesson]
    expect holdings(tab)[0] == in_amber
  }

  expect tab.texts(css(".chalked")) == ["5"] and holdings(tab)[1] == "4 liters"
  serve(tab, "Blue", "Zahra")
  expect message(tab) == "Zahra drank exactly 4 liters."
  expect tab.texts(css(".score p")) == ["9 moves", "par 9"] and tab.texts(css(".award")) == ["★★★"]
}

test "only the smallest jar shows its size, and the camel shows its ration" {
  tab = open_tab("/")
  expect tab.texts(css(".pot text")) == ["3", "B"]
  expect tab.texts(css(".ration")) == ["4"]
}

test "a jar is picked up, and taken to the well, another jar or the palm" {
  tab = open_tab("/")
  tab.click("Blue jar")
  expect tab.attribute("Blue jar", "aria-pressed") == "true" and tab.texts(css(".verb")) == ["Fill"]
  tab.click("The well")
  expect tab.texts(css(".level")) == ["Amber is empty", "Blue is full"]
  expect tab.count(css(".pot.full")) == 1 and tab.count(css(".pot.blue.full")) == 1

  tab.click("Blue jar")
  expect tab.texts(css(".verb")) == ["Pour in", "Empty"]
  tab.click("Amber jar")
  expect message(tab) == "Amber reached its brim, with some left in Blue."
  expect holdings(tab) == ["3 liters", "B − 3 liters"]

  tab.click("Amber jar")
  tab.click("The palm")
  make(tab, "BA")
  expect message(tab) == "Blue ran dry, and Amber still has room."
  expect holdings(tab) == ["B − 3 liters", "0 liters"]
}

test "a jar that's touched twice is put down, and a pointless move is explained" {
  tab = open_tab("/")
  make(tab, "AA")
  expect tab.attribute("Amber jar", "aria-pressed") == "false"
  expect message(tab).starts_with("Amber takes 3 liters. Blue takes from 4 to 8.")
  make(tab, "AB")
  expect message(tab) == "Amber has nothing to pour. Fill it first."
  make(tab, "+A +B AB")
  expect message(tab) == "Blue is already full."
}

test "the camel waits for the chalk, and then takes only its exact ration" {
  tab = open_tab("/")
  tab.click("Amber jar")
  tab.click("Zahra, who wants 4 liters")
  expect message(tab) == "The camels won't drink until every jar has its size chalked on it."
  expect tab.count(css(".gauge span")) == 0

  make(tab, proof_of_five)
  expect message(tab).ends_with("Blue takes exactly 5 liters. Now water the camels.")
  expect tab.texts(css(".pot text")) == ["3", "5"] and holdings(tab) == ["3 liters", "1 liter"]
  expect tab.count(css(".blue .gauge span")) == 5 and tab.count(css(".blue .wet")) == 1

  tab.click("Amber jar")
  tab.click("Zahra, who wants 4 liters")
  expect message(tab) == "Zahra spits. Amber has 3 liters, and the ration is 4."

  make(tab, "AB")
  tab.click("Blue jar")
  tab.click("Zahra, who wants 4 liters")
  expect message(tab) == "Zahra drank exactly 4 liters."
  expect tally(tab) == "11 moves" and tab.count(css(".camel.watered")) == 1
}

test "a camel drains the jar, and won't drink twice" {
  tab = at_well("Lone Palm", "+B BA -A BA -A BA +B BA -A BA -A BA -B AB +A AB")
  serve(tab, "Blue", "Zahra")
  expect holdings(tab) == ["0 liters", "0 liters"] and tab.texts(css(".ration")) == ["5"]
  serve(tab, "Blue", "Zahra")
  expect message(tab) == "Zahra has had enough."
  serve(tab, "Blue", "Idris")
  expect message(tab) == "Blue has nothing to offer."
  make(tab, "+A AB +A AB")
  serve(tab, "Blue", "Zahra")
  expect message(tab) == "Zahra has had enough." and holdings(tab) == ["0 liters", "8 liters"]
  tab.click("Blue jar")
  tab.click("Idris, who wants 5 liters")
  expect message(tab) == "Idris spits. Blue has 8 liters, and the ration is 5."
}

test "the largest game fits a phone" {
  tab = open_tab("/")
  tab.resize(360, 740)
  tab.click(css("[role=tab]:last-child"))
  make(tab, "+B BA BC +D DC -A CA CB +D DB DC")
  expect not tab.overflows_horizontally(css("html"))
  expect not tab.overflows_horizontally(css("[role=tablist]"))
}

fn is_message_in_sight(tab: BrowserTab, window_height: Int) -> Bool {
  box = tab.bounding_box(css(".message"))
  box.y >= 0.0 and box.y + box.height <= F64(window_height)
}

test "a hint can be seen on a phone that's held sideways" {
  tab = open_tab("/")
  tab.resize(740, 360)
  tab.click("Hint")
  expect message(tab).starts_with("The guide says") and is_message_in_sight(tab, 360)
}

test "in any window, the message is in sight of every control, and doesn't cover it" {
  set_time_limit(120s)
  (width, height) = each((320, 480), (740, 360), (900, 650), (1280, 500))
  tab = open_tab("/")
  tab.resize(width, height)
  travel_to(tab, "Moon Pool")
  make(tab, "+B BA")
  tab.focus("Amber jar")
  steps = tab.count(css("main button, main select")) - 1
  for keys in ["tab", "shift+tab"] {
    for _ in 0..steps {
      tab.press(keys)
      (control, words) = (tab.bounding_box(css(":focus")), tab.bounding_box(css(".message")))
      expect is_message_in_sight(tab, height)
      expect not control.overlaps(words) or control.y + control.height > words.y + words.height
    }
  }
}

test "clicking at random never breaks the page" {
  set_time_limit(120s)
  tab = at_well(each("Salt Flats", "Jackal's Rest"))
  tab.run_random_steps(60)
}
