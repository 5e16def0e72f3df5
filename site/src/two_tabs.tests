// Whatever one tab has saved, nothing that's done in a tab that hasn't seen it may lose it. What's
// dropped for that reason is never dropped in silence.
import test_tabs { BrowserTab, css, open_tab, role, wait }
import ./helpers {
  at_well, chalk, holdings, make, message, not_done, proof_of_five, saved_in, serve, store_journey,
  suppose, suppositions, tally, travel_to, wipe,
}
import ./journey { Journey, Visit }
import ./ledger { Guess }
import ./route { Well }

with test_tabs

type Change = poured | penciled | supposed | dealt_new_jars | traveled

// There's one of these for each way in which the page saves a game.
type Gesture = move | hint | pencil | suppose | rub_out | strike_out | chalk | start_over | new_jars

// What another tab would save, after making this change to the tab's save.
fn changed_elsewhere(tab: BrowserTab, change: Change) -> Journey {
  var journey = saved_in(tab) else panic("there's a save")
  var visit = journey.visit(:moon)
  match change {
    :poured => visit.acts.push(:move(:pour(1, 0)))
    :penciled => visit.penciled.push(Guess { jar: 1, size: 12 })
    :supposed => visit.supposed[1] = 12
    :dealt_new_jars => visit = Visit { seed: 99, acts: [:move(:fill(1))] }
    :traveled => journey.at = :mirage
  }

  journey.visits[:moon] = visit
  journey
}

// Does all but the last step of a gesture, and returns the control that's left to use.
fn prepare(tab: BrowserTab, gesture: Gesture) -> Text {
  match gesture {
    :move => "Fill Amber"
    :hint => "Hint"
    :pencil => "Blue 4"
    :suppose => "Suppose a size for Blue"
    :rub_out => {
      suppose(tab, "Blue", "5")
      "Rub out"
    }
    :strike_out => {
      make(tab, "BA -A BA")
      suppose(tab, "Blue", "4")
      "Strike out"
    }
    :chalk => {
      tab.double_click("Blue 4")
      "Chalk 4 on Blue"
    }
    :start_over | :new_jars => {
      tab.click(if gesture == :start_over { "Start over" } else { "New jars" })
      "Wipe it"
    }
  }
}

test "a gesture that was meant for an older game changes nothing that's saved, and says so" {
  set_time_limit(120s)
  tab = at_well("Moon Pool", "+B")
  gesture = Gesture.all[each(0..Gesture.all.size)]
  last_click = prepare(tab, gesture)
  newer = changed_elsewhere(tab, Change.all[each(0..Change.all.size)])

  // A question that's open is about the older game, even if the tab hears of the newer one.
  store_journey(tab, newer, is_heard: last_click == "Wipe it")
  if gesture == :suppose { tab.type(last_click, "4") } else { tab.click(last_click) }
  expect saved_in(tab) == newer
  expect message(tab) == not_done and tab.texts(role(:alert)) == [not_done]
}

test "the tab whose wipe was dropped says so, and the one that follows it doesn't" {
  (first, second) = (open_tab("/"), open_tab("/"))
  always(
    () => not second.has_text(css("body"), "Another tab"),
    () => {
      make(first, "+B")
      first.click("Start over")
      make(second, "BA")
      first.click("Wipe it")
      expect message(first) == not_done
      for tab in [first, second] {
        expect tally(tab) == "2 moves" and holdings(tab)[0] == "3 liters"
      }

      make(first, "-A")
      expect message(first) == "You emptied Amber under the palm."
      expect tally(first) == "3 moves" and tally(second) == "3 moves"
    },
  )
}

fn change_behind(tab: BrowserTab, change: Change, is_heard: Bool = false) {
  store_journey(tab, changed_elsewhere(tab, change), is_heard: is_heard)
}

test "word of a dropped gesture replaces any message, and stays until the next" {
  set_time_limit(120s)
  tab = at_well("Moon Pool")
  tab.click("The well")
  change_behind(tab, :penciled)
  tab.click("Blue 4")
  expect message(tab) == not_done

  // None of these has a message of its own.
  change_behind(tab, :dealt_new_jars, is_heard: true)
  wait(1m)
  tab.click("Blue 5")
  make(tab, "AA")
  expect message(tab) == not_done

  (clicks, next) = each(
    ("Empty Amber", "Amber is already empty."),
    ("The well", "Pick up a jar first"),
    ("The well,Amber jar", "Amber takes 3 liters."),
    ("Start over,Wipe it", "Amber takes 3 liters."),
    ("Lone Palm 0 of 3 stars", "Amber takes 4 liters."),
  )
  for target in clicks.split(',') { tab.click(target) }
  expect message(tab).starts_with(next)
}

test "a move that couldn't be saved is announced, and gives way when another tab saves" {
  tab = at_well("Moon Pool")
  tab.set_storage_full(true)
  make(tab, "+B")
  tab.set_storage_full(false)
  expect tally(tab) == "1 move" and tab.has_text(role(:alert), "couldn't be saved")
  change_behind(tab, :penciled, is_heard: true)
  expect tally(tab) == "0 moves" and tab.texts(css(".penciled")) == ["12"]
}

test "a supposed size that was dropped isn't left showing" {
  tab = at_well("Moon Pool")
  (change, shown) = each((Change.penciled, ""), (Change.supposed, "B 12"))
  change_behind(tab, change)
  suppose(tab, "Blue", "4")
  expect suppositions(tab) == shown and message(tab) == not_done
  suppose(tab, "Blue", "4")
  expect suppositions(tab) == "B 4" and message(tab) == not_done
}

test "supposing in either tab leaves the message, and the jar in hand" {
  (first, second) = (at_well("Moon Pool"), open_tab("/"))
  first.click("Hint")
  first.click("Blue 4")
  first.click("Amber jar")
  suppose(second, "Blue", "4")
  expect suppositions(first) == "B 4"
  suppose(first, "Blue", "5")
  expect suppositions(second) == "B 5"
  expect message(first).starts_with("The guide says") and first.count(css(".held")) == 1
}

test "a strike by keyboard that's dropped leaves the focus on the slate, even if its jar is chalked" {
  set_time_limit(120s)
  tab = at_well("Jackal's Rest", "+B BC BA +B BA -C BC AB +A AB +A AB BA -C BC")
  suppose(tab, "Blue", "12")
  var newer = saved_in(tab) else panic("there's a save")
  newer.visits[:jackal] = newer.visit(:jackal).after(:chalk(Guess { jar: 1, size: 11 }))
  store_journey(tab, newer, is_heard: false)
  tab.press_in("Strike out", "enter")
  expect message(tab) == not_done and tab.is_focused(css(".slate"))
}

test "two tabs play one game" {
  (first, second) = (open_tab("/"), open_tab("/"))
  second.click("Amber jar")
  make(first, "+B")
  make(second, "BA")
  make(first, "-A")
  expect holdings(first) == ["0 liters", "B − 3 liters"] and holdings(second) == holdings(first)
}

test "a tab that slept through another's moves doesn't erase them" {
  tab = open_tab("/")
  other = open_tab("/", browser: "other")
  tab.click("Hint")
  make(other, "+B BA -A BA")
  tab.store(:local, "journey", other.stored(:local, "journey") else "", is_heard: false)
  make(tab, "+A")
  expect holdings(tab) == holdings(other) and message(tab) == not_done
  tab.reload()
  expect tab.texts(css(".statement")) == ["B < 6", "B > 3"]
}

test "agreeing to start over doesn't wipe the new jars that another tab has dealt since" {
  (first, second) = (open_tab("/"), open_tab("/"))
  make(first, "+B BA")
  first.click("Start over")
  wipe(second, button: "New jars")
  make(second, "+A AB")
  first.click("Wipe it")
  expect holdings(second) == ["0 liters", "3 liters"]
}

test "a refused guess isn't explained once another tab has wiped the pour that refuted it" {
  (first, second) = (at_well("Moon Pool", "+A AB +A AB"), open_tab("/"))
  chalk(first, "Blue", 4)
  expect message(first) == "Blue can't take 4. Pour 2 ruled that out."
  first.click("Blue 4, ruled out")
  wipe(second)
  expect message(first).starts_with("Amber takes 3 liters.")
  expect first.count(css(".struck")) == 0 and first.count(css(".size")) == 9
}

test "a hint doesn't follow the player to a game that's won" {
  (first, second) = (open_tab("/"), open_tab("/"))
  make(first, "{proof_of_five} AB")
  first.click("Hint")
  serve(second, "Blue", "Zahra")
  expect message(first) == "Every camel here has had its ration."
  travel_to(first, "Lone Palm")
  first.click("Hint")
  travel_to(first, "Town Gate")
  expect message(first) == "Every camel here has had its ration."
}
