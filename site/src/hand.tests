import test_tabs { BrowserTab, css, open_tab }
import ./helpers { holdings, message, no_jar, open_touch_screen }

with test_tabs

fn is_empty_handed(tab: BrowserTab) -> Bool { tab.count(css(".held, .dragged")) == 0 }

test "a jar can be dragged to the well, to another jar and to the palm" {
  tab = open_tab("/")
  tab.drag("Blue jar", "The well")
  expect holdings(tab) == ["0 liters", "B liters"] and is_empty_handed(tab)
  tab.drag("Blue jar", "Amber jar")
  tab.drag("Amber jar", "The palm")
  expect holdings(tab) == ["0 liters", "B − 3 liters"] and is_empty_handed(tab)
}

test "a jar that's dropped on nothing goes back, and the next click still works" {
  tab = open_tab("/")
  tab.point_at("Blue jar", 40.0, 40.0)
  tab.pointer_down()
  tab.point_at(css("#scene"), 300.0, 10.0)
  expect tab.texts(css(".dragged text")) == ["B"]
  tab.pointer_up()
  expect is_empty_handed(tab) and holdings(tab) == ["0 liters", "0 liters"]
  tab.click("Amber jar")
  expect tab.texts(css(".held text")) == ["3"]
}

test "dragging one jar puts down another" {
  tab = open_tab("/")
  tab.click("Amber jar")
  tab.drag("Blue jar", "The well")
  expect holdings(tab) == ["0 liters", "B liters"] and is_empty_handed(tab)
}

test "a finger can drag a jar, and tap one straight after" {
  tab = open_touch_screen()
  tab.finger_down("Amber jar", 20.0, 20.0)
  tab.finger_move("The well", 20.0, 20.0)
  tab.finger_up()
  tab.tap("Amber jar")
  tab.tap("Blue jar")
  expect holdings(tab) == ["0 liters", "3 liters"]
}

fn tap_and_slip(tab: BrowserTab, target: Str, x: F64, y: F64) {
  tab.finger_down(target, 25.0, 25.0)
  tab.finger_move(target, 25.0 + x, 25.0 + y)
  tab.finger_up()
}

test "on a phone, a tap that slips a little still picks a jar up" {
  tab = open_touch_screen()
  tab.resize(360, 900)
  tap_and_slip(tab, "Amber jar", 7.0, 0.0)
  expect tab.texts(css(".held text")) == ["3"]
}

test "on any screen, a slip that a plain button forgives still pours, and a drag still drags" {
  set_time_limit(120s)
  tab = open_touch_screen()
  tab.resize(each(320, 600, 1280), 900)
  (x, y) = each((5.0, 0.0), (0.0, -10.0), (-10.0, 10.0))
  tap_and_slip(tab, "Amber jar", x, y)
  tap_and_slip(tab, "The well", x, y)
  tap_and_slip(tab, "Amber jar", x, y)
  tap_and_slip(tab, "Blue jar", x, y)
  expect holdings(tab) == ["0 liters", "3 liters"]
  tab.finger_down("Blue jar", 25.0, 25.0)
  tab.finger_move("Blue jar", 45.0, 25.0)
  expect tab.texts(css(".dragged text")) == ["B"]
}

test "touching the well with no jar says what to do" {
  tab = open_tab("/")
  tab.click("The well")
  expect message(tab) == no_jar
  tab.click("Amber jar")
  expect message(tab).starts_with("Amber takes 3 liters.")
}

test "a second finger that comes and goes doesn't change where a dragged jar lands" {
  tab = open_touch_screen()
  tab.finger_down("Amber jar", 20.0, 20.0)
  tab.finger_move("The well", 20.0, 20.0)
  tab.finger_down("Blue jar", 20.0, 20.0, finger: 2)
  tab.finger_move("The palm", 20.0, 20.0, finger: 2)
  tab.finger_up(finger: 2)
  tab.finger_up()
  expect message(tab) == "You filled Amber at the well."
}
