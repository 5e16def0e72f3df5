// The page never starts the journey afresh without saying so.
import test_tabs { BrowserTab, css, open_tab, wait }
import ./game { Act }
import ./helpers {
  at_well, chalk, holdings, journey_at, make, store_journey, tally, travel_to, win_first_well,
}
import ./journey { Visit }
import ./ledger { Guess }
import ./route { Well }

with test_tabs

const notice = "Your saved journey couldn't be read, so a new one has begun."

fn tells_of_loss(tab: BrowserTab) -> Bool { tab.has_text(css("body"), notice) }

test "a save that can't be read is announced, until a new one has taken its place" {
  set_time_limit(120s)
  tab = open_tab("/")
  expect not tells_of_loss(tab)
  win_first_well(tab)
  tab.store(:local, "journey", "oops", is_heard: false)
  for _ in 0..2 {
    tab.reload()
    wait(1h)
    expect tells_of_loss(tab) and tab.has_text(css("[aria-live]"), notice)
    expect tally(tab) == "0 moves" and not tab.has_text(css(".trail"), "★")
  }

  make(tab, "+A")
  tab.reload()
  expect not tells_of_loss(tab) and holdings(tab)[0] == "3 liters" and tally(tab) == "1 move"
  expect tab.stored(:local, "journey.unread") == "oops"
}

test "a first visit has no notice, in either of two tabs" {
  (first, second) = (open_tab("/"), open_tab("/"))
  first.reload()
  make(first, "+A")
  expect not tells_of_loss(first) and not tells_of_loss(second)
}

test "a tab that's open when its save is damaged keeps the journey, and saves it again" {
  tab = open_tab("/")
  make(tab, "+A")
  tab.store(:local, "journey", "oops", is_heard: each(true, false))
  make(tab, "+B")
  expect not tells_of_loss(tab)
  tab.reload()
  expect tally(tab) == "2 moves" and tab.stored(:local, "journey.unread") == "oops"
}

test "a save that's removed while the page is open is announced at once" {
  tab = open_tab("/")
  make(tab, "+A")
  tab.store(:local, "journey", none)
  expect tally(tab) == "0 moves" and tells_of_loss(tab)
}

test "a tab that slept through the removal of its save says so when it next saves" {
  set_time_limit(120s)
  tab = at_well("Lone Palm", "+A")

  // A new journey has the same game at Town Gate, so a move there isn't refused.
  if each(true, false) { travel_to(tab, "Town Gate") }
  tab.store(:local, "journey", none, is_heard: false)
  if each(true, false) { make(tab, "+B") } else { travel_to(tab, "Salt Flats") }
  expect tab.count(css(".toast")) == 1 and tells_of_loss(tab)
}

test "in any window, the notice is in sight without scrolling, until it's dismissed" {
  set_time_limit(120s)
  (width, height) = each((360, 740), (740, 360), (1280, 800))
  tab = open_tab("/")
  tab.set_reduced_motion(true)
  tab.resize(width, height)
  tab.store(:local, "journey", "oops")
  tab.reload()
  box = tab.bounding_box(css(".toast"))
  expect 0.0 <= box.x <= F64(width) - box.width and 0.0 <= box.y <= F64(height) - box.height
  tab.click("Dismiss")
  wait(1s)
  expect not tells_of_loss(tab)
}

test "a damaged save starts the journey afresh" {
  tab = open_tab("/")
  tab.store(:local, "journey", `{"at":"atlantis"}`)
  tab.reload()
  make(tab, "+A")
  expect holdings(tab) == ["3 liters", "0 liters"]
}

test "a save whose acts name jars and camels that weren't dealt still opens" {
  tab = open_tab("/")
  acts: List<Act> = [
    :move(:fill(1)),
    :move(:pour(1, 3)),
    :move(:pour(1, 1)),
    :move(:fill(2)),
    :offer(3, 2),
    :chalk(Guess { jar: 3, size: 20 }),
    :chalk(Guess { jar: 1, size: 5 }),
  ]
  store_journey(tab, journey_at(:gate, Visit { seed: Well.gate.first_seed, acts }))
  tab.reload()
  expect holdings(tab) == ["0 liters", "B liters"] and tab.count(css(".statement, .chalked")) == 0
}
