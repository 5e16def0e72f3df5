import test_tabs { BrowserTab, css, open_tab, wait }
import ./helpers { make, message, no_jar, open_touch_screen, opening, tally, travel_to }

with test_tabs

type Gesture = press | drag | tap

// In the picture's units. At Lone Palm, Zahra stands at 571 and Idris at 739.
const rump = (627.0, 204.0)
const tail = (640.0, 224.0)
const hind_leg = (626.0, 265.0)
const sand_by_her_tail = (645.0, 236.0)
const seated_rump = (627.0, 268.0)
const idris_muzzle = (634.0, 136.0)
const idris_blanket = (744.0, 165.0)
const idris_rump = (795.0, 204.0)
const sky_over_idris = (760.0, 80.0)

// These leave Zahra's 8 liters in Blue.
const eight_liters = "+A AB +A AB +A AB -B AB +A AB +A AB -B +A AB +A AB"

fn open_for(gesture: Gesture, well: Str, moves: Str) -> BrowserTab {
  tab = if gesture == :tap { open_touch_screen() } else { open_tab("/") }
  tab.set_reduced_motion(true)
  if gesture == :tap { tab.resize(360, 740) }
  travel_to(tab, well)
  make(tab, moves)
  tab
}

fn in_pixels(tab: BrowserTab, at: (F64, F64)) -> (F64, F64) {
  scale = tab.bounding_box(css("#scene")).width / 900.0
  (at.0 * scale, at.1 * scale)
}

fn point_to(tab: BrowserTab, at: (F64, F64)) {
  (x, y) = in_pixels(tab, at)
  tab.point_at(css("#scene"), x, y)
}

fn take_jar(tab: BrowserTab, jar: Str, gesture: Gesture, at: (F64, F64)) {
  match gesture {
    :press => {
      tab.click("{jar} jar")
      point_to(tab, at)
      tab.pointer_down()
      tab.pointer_up()
    }
    :drag => {
      tab.hover("{jar} jar")
      tab.pointer_down()
      point_to(tab, at)
      tab.pointer_up()
    }
    :tap => {
      (x, y) = in_pixels(tab, at)
      tab.tap("{jar} jar")
      tab.finger_down(css("#scene"), x, y)
      tab.finger_up()
    }
  }
}

test "a jar that's taken to a camel's hindquarters goes to it, standing or sitting" {
  set_time_limit(120s)
  (gesture, part) = each((Gesture.press, rump), (Gesture.drag, tail), (Gesture.tap, hind_leg))
  tab = open_for(gesture, "Lone Palm", eight_liters)
  take_jar(tab, "Blue", gesture, part)
  expect message(tab) == "Zahra drank exactly 8 liters." and tally(tab) == "18 moves"
  wait(2s)
  make(tab, "+A")
  take_jar(tab, "Amber", gesture, seated_rump)
  expect message(tab) == "Zahra has had enough." and tally(tab) == "19 moves"
}

test "the muzzle above a tail is the next camel's, and a near miss goes to the camel beside it" {
  set_time_limit(120s)
  gesture = Gesture.all[each(0..Gesture.all.size)]
  tab = open_for(gesture, "Lone Palm", eight_liters)
  for part in [idris_muzzle, sky_over_idris] { take_jar(tab, "Blue", gesture, part) }
  expect message(tab).starts_with("Idris spits.") and tally(tab) == "19 moves"
  take_jar(tab, "Blue", gesture, sand_by_her_tail)
  expect message(tab) == "Zahra drank exactly 8 liters."
}

test "the last camel's rump takes a jar too, and the sand far behind it doesn't" {
  set_time_limit(120s)
  gesture = Gesture.all[each(0..Gesture.all.size)]
  tab = open_for(gesture, "Town Gate", opening)
  take_jar(tab, "Blue", gesture, (800.0, 280.0))
  expect tally(tab) == "8 moves"
  tab.press("escape")
  take_jar(tab, "Blue", gesture, (711.0, 204.0))
  expect message(tab) == "Zahra drank exactly 4 liters."
}

test "a key serves the camel that has the focus, wherever the mouse rests" {
  set_time_limit(120s)
  tab = open_for(:press, "Lone Palm", eight_liters)
  tab.click("Blue jar")
  point_to(tab, idris_blanket)
  tab.press_in("Zahra, who wants 8 liters", "enter")
  expect message(tab) == "Zahra drank exactly 8 liters." and tally(tab) == "18 moves"
  point_to(tab, idris_rump)
  tab.pointer_down()
  tab.pointer_up()
  expect message(tab) == no_jar and tally(tab) == "18 moves"
}
