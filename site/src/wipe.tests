// Start over and New jars. Nothing of a game outlasts its wipe, and only a wipe takes the player's
// choice of a size.
import test_tabs { BrowserTab, css, open_tab }
import ./helpers { at_well, holdings, make, note, suppose, suppositions, tally, wipe }

with test_tabs

// Each of these is enough to enable Start over.
type Beginning = moved | penciled | supposed
type Wiper = this_tab | another_tab | another_tab_that_replays

fn begin(tab: BrowserTab, beginning: Beginning) {
  match beginning {
    :moved => make(tab, "+A AB")
    :penciled => tab.click("Blue 4")
    :supposed => suppose(tab, "Blue", "5")
  }
}

// The tab has all that isn't saved: a chosen size, and a jar in hand.
fn in_mid_thought(beginning: Beginning) -> BrowserTab {
  tab = at_well("Moon Pool")
  begin(tab, beginning)
  tab.double_click("Blue 7")
  tab.click("Blue jar")
  expect tab.is_visible("Chalk 7 on Blue")
  tab
}

test "after any wipe, the page shows just what it would after a reload" {
  set_time_limit(120s)
  beginning = Beginning.all[each(0..Beginning.all.size)]
  tab = in_mid_thought(beginning)
  match Wiper.all[each(0..Wiper.all.size)] {
    :this_tab => wipe(tab)
    :another_tab => wipe(open_tab("/"))
    // This tab sleeps through the wipe, and wakes to a game that has come to the same point.
    :another_tab_that_replays => {
      other = open_tab("/", browser: "other")
      other.store(:local, "journey", tab.stored(:local, "journey"))
      wipe(other)
      begin(other, beginning)
      tab.store(:local, "journey", other.stored(:local, "journey"))
    }
  }

  shown = tab.screen()
  tab.reload()
  expect shown == tab.screen()
}

test "another tab that takes its marks back, or plays on, leaves the choice" {
  set_time_limit(120s)
  beginning = Beginning.all[each(0..Beginning.all.size)]
  (tab, other) = (in_mid_thought(beginning), open_tab("/"))
  match beginning {
    :moved => make(other, "+A")
    :penciled => other.click("Blue 4, penciled out")
    :supposed => other.click("Rub out")
  }

  expect tab.texts(css(".note button")) == ["Chalk 7 on Blue"]
}

test "a game that's put in this one's place takes the choice, even if an older build saved it" {
  tab = in_mid_thought(:moved)
  tab.store(:local, "journey", `{"at":"moon","visits":[["moon",{"seed":4,"acts":[]}]]}`)
  expect tally(tab) == "0 moves" and tab.count(css(".note button")) == 0
}

test "a game in progress is wiped only if the player agrees" {
  tab = open_tab("/")
  make(tab, "+B BA")
  tab.click("New jars")
  tab.click("Cancel")
  expect holdings(tab) == ["3 liters", "B − 3 liters"]
  wipe(tab)
  expect holdings(tab) == ["0 liters", "0 liters"] and tab.count(css(".statement")) == 0
  expect tab.texts(css(".ration")) == ["4"]
}

test "new jars bring other rations" {
  tab = open_tab("/")
  var rations = Set<List<Text>>()
  for _ in 0..6 {
    tab.click("New jars")
    rations.add(tab.texts(css(".ration")))
  }

  expect rations.size > 1
}

test "pencil marks can be wiped before any move is made" {
  tab = at_well("Moon Pool")
  expect tab.is_disabled("Start over")
  tab.click("Blue 4")
  expect not tab.is_disabled("Start over")
}

test "a size that's supposed before any move is ended by either way of beginning again" {
  tab = open_tab("/")
  suppose(tab, "Blue", "4")
  wipe(tab, button: each("Start over", "New jars"))
  expect suppositions(tab) == "" and tab.is_disabled("Start over")
}

const opening_prompt =
  "Press a size once to pencil it out, or twice if you think that the clues prove it."

test "a wipe, in this tab or another, takes back the offer to chalk, and declining one doesn't" {
  set_time_limit(120s)
  tab = at_well("Moon Pool", "+A")
  tab.double_click("Blue 7")
  make(tab, "AB")
  wiper = if each(true, false) { tab } else { open_tab("/") }
  wiper.click("Start over")
  wiper.click("Cancel")
  expect tab.texts(css(".note button")) == ["Chalk 7 on Blue"]
  wipe(wiper)
  expect tab.texts(css(".note")) == [opening_prompt] and tally(tab) == "0 moves"
  tab.click("Blue 7")
  expect tab.texts(css(".penciled")) == ["7"]
}

test "another tab's new jars take the choice and the jar in hand, even before any move" {
  tab = open_tab("/")
  for label in ["Blue 7", "Amber jar"] { tab.click(label) }
  expect note(tab) == "Blue could still take 7." and tab.count(css(".held")) == 1
  open_tab("/").click("New jars")
  expect note(tab) == "Choose a size to see where it stands." and tab.count(css(".held")) == 0
}
