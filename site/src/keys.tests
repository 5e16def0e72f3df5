import test_tabs { BrowserTab, css, open_tab }
import ./game { Act }
import ./guide
import ./helpers { at_well, holdings, message, tally, travel_to }
import ./route { Well }

with test_tabs

fn press_each(tab: BrowserTab, letters: Str) {
  for letter in letters.replace(" ", "").chars { tab.press("{letter}") }
}

test "a game can be won from the keyboard, after which the keys do nothing" {
  tab = open_tab("/")
  press_each(tab, "af ab af ab be ab af ab b1")
  expect tab.texts(css(".award")) == ["★★★"]
  press_each(tab, "af h a")
  expect tally(tab) == "9 moves" and tab.count(css(".held")) == 0
}

const jar_keys: List<Text> = ["a", "b", "c", "d"]

fn keys_for(act: Act) -> Text {
  match act {
    :move(:fill(jar)) => "{jar_keys[jar]}f"
    :move(:empty(jar)) => "{jar_keys[jar]}e"
    :move(:pour(from, to)) => "{jar_keys[from]}{jar_keys[to]}"
    :offer(jar, camel) => "{jar_keys[jar]}{camel + 1}"
    else => panic("by day the guide needs no other act")
  }
}

test "the keys reach all four jars and all three camels" {
  set_time_limit(120s)
  tab = at_well("Great Mirage")
  var game = Well.mirage.deal(Well.mirage.first_seed), drinks = List<Text>()
  while guide.advice(game) is some(act) {
    press_each(tab, keys_for(act))
    if game.play(act) is :drank(_, _) { drinks.push(message(tab)) }
  }

  expect drinks.sorted() == [
    "Idris drank exactly 16 liters.",
    "Noor drank exactly 8 liters.",
    "Zahra drank exactly 12 liters.",
  ]
  expect tab.texts(css(".award")) == ["★★★"]
}

fn hold(tab: BrowserTab, name: Str) {
  tab.key_down(name)
  tab.key_repeat(name)
  tab.key_up(name)
}

test "a pour's key that's held too long doesn't pick the receiver up" {
  tab = open_tab("/")
  press_each(tab, "af a")
  hold(tab, "b")
  press_each(tab, "af")
  expect holdings(tab) == ["3 liters", "3 liters"]
}

test "holding any shortcut's key does just what pressing it does" {
  set_time_limit(120s)
  (pressed, held) = (open_tab("/"), open_tab("/", browser: "other"))
  for tab in [pressed, held] { travel_to(tab, "Great Mirage") }
  jar_in_hand = each("", "b")
  for command in every_command {
    for tab in [pressed, held] {
      tab.press("escape")
      press_each(tab, "bf {jar_in_hand}")
    }

    pressed.press(command.keys)
    hold(held, command.keys)
    expect held.screen() == pressed.screen()
  }
}

test "a jar that wasn't dealt has no key" {
  tab = open_tab("/")
  press_each(tab, "a c f")
  expect holdings(tab) == ["3 liters", "0 liters"]
}

test "Escape lets go of a jar in the middle of a drag" {
  tab = open_tab("/")
  tab.point_at("Blue jar", 40.0, 40.0)
  tab.pointer_down()
  tab.point_at("The well", 40.0, 40.0)
  tab.press("escape")
  tab.pointer_up()
  expect holdings(tab) == ["0 liters", "0 liters"] and tab.count(css(".held")) == 0
}

test "the keys rest while the rules are open" {
  tab = open_tab("/")
  tab.click("How to play")
  press_each(tab, "af")
  tab.click("Close")
  press_each(tab, "bf")
  expect holdings(tab) == ["0 liters", "B liters"]
}
