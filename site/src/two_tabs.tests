// Whatever one tab has saved, nothing that's done in a tab that hasn't seen it may lose it.
import json
import test_tabs { BrowserTab, open_tab }
import ./helpers { make, travel_to }
import ./journey { Journey, Visit }
import ./ledger { Guess }
import ./route { Well }

with test_tabs

type Change = poured | penciled | dealt_new_jars | traveled

// There's one of these for each way in which the page saves a game.
type Gesture = move | hint | pencil | chalk | start_over | new_jars

fn saved_in(tab: BrowserTab) -> Journey {
  json.try_decode<Journey>(tab.stored(:local, "journey") else "") else panic("there's a save")
}

fn changed_elsewhere(take journey: Journey, change: Change) -> Journey {
  var visit = journey.visit(:moon)
  match change {
    :poured => visit.acts.push(:move(:pour(1, 0)))
    :penciled => visit.penciled.push(Guess { jar: 1, size: 12 })
    :dealt_new_jars => visit = Visit { seed: 99, acts: [:move(:fill(1))] }
    :traveled => journey.at = :mirage
  }

  journey.visits[:moon] = visit
  journey
}

// Does all but the last click of a gesture, and returns what's left to click.
fn prepare(tab: BrowserTab, gesture: Gesture) -> Text {
  match gesture {
    :move => "Fill Amber"
    :hint => "Hint"
    :pencil => "Blue 4"
    :chalk => {
      tab.double_click("Blue 4")
      "Chalk 4 on Blue"
    }
    :start_over | :new_jars => {
      tab.click(if gesture == :start_over { "Start over" } else { "New jars" })
      "Wipe it"
    }
  }
}

test "a gesture that was meant for an older game changes nothing that's saved" {
  set_time_limit(120s)
  tab = open_tab("/")
  travel_to(tab, "Moon Pool")
  make(tab, "+B")
  last_click = prepare(tab, Gesture.all[each(0..Gesture.all.size)])
  newer = changed_elsewhere(saved_in(tab), Change.all[each(0..Change.all.size)])

  // A question that's open is about the older game, even if the tab hears of the newer one.
  tab.store(:local, "journey", json.encode(newer), is_heard: last_click == "Wipe it")
  tab.click(last_click)
  expect saved_in(tab) == newer
}
