import test_tabs { css, open_tab }
import ./game { Act }
import ./helpers { has_notice, journey_at, stars, store_journey, tally, travel_to }
import ./journey { Journey }

with test_tabs

// The first well's shortest win, with `slips` just before the drink.
fn win_with(slips: List<Act>) -> List<Act> {
  jarful: List<Act> = [:move(:fill(0)), :move(:pour(0, 1))]
  jarful + jarful + [:move(:empty(1)), :move(:pour(0, 1))] + jarful + slips + [:offer(1, 0)]
}

test "a saved win that paid for an empty offer gets its move back, and just the stars that it cost" {
  set_time_limit(120s)
  (has_hint, moves, earned) = each((false, "9 moves", "★★★"), (true, "10 moves", "★★☆"))
  acts = win_with(if has_hint { [:offer(0, 0), :ask] } else { [:offer(0, 0)] })
  var journey = Journey { at: :palm }
  journey.visits[:gate] = Visit { seed: Well.gate.first_seed, acts, stars: 2 }
  tab = open_tab("/")
  store_journey(tab, journey)
  tab.reload()
  expect stars(tab)[..2] == [earned, "☆☆☆"]
  travel_to(tab, "Town Gate")
  expect tally(tab) == moves and tab.texts(css(".award")) == [earned]
  tab.click("Start over")
  tab.reload()
  expect stars(tab)[0] == earned
}

test "stars that are given back while the storage is full are saved once there's room" {
  tab = open_tab("/")
  won = Visit { seed: Well.gate.first_seed, acts: win_with([:offer(0, 0)]), stars: 2 }
  store_journey(tab, journey_at(:gate, won), is_heard: false)
  tab.set_storage_full(true)
  tab.reload()
  expect tally(tab) == "9 moves" and stars(tab)[0] == "★★★" and has_notice(tab)
  tab.set_storage_full(false)
  tab.click("Start over")
  expect not has_notice(tab)
  tab.reload()
  expect tally(tab) == "0 moves" and stars(tab)[0] == "★★★"
}
