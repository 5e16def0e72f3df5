// Nothing of a game outlasts its wipe, and only a wipe takes the player's choice of a size.
import test_tabs { BrowserTab, css, open_tab }
import ./helpers { at_well, make, suppose, tally, wipe }

with test_tabs

// Each of these is enough to enable Start over.
type Beginning = moved | penciled | supposed
type Wiper = this_tab | another_tab | another_tab_that_replays

fn begin(tab: BrowserTab, beginning: Beginning) {
  match beginning {
    :moved => make(tab, "+A AB")
    :penciled => tab.click("Blue 4")
    :supposed => suppose(tab, "Blue", "5")
  }
}

// The tab has all that isn't saved: a chosen size, and a jar in hand.
fn in_mid_thought(beginning: Beginning) -> BrowserTab {
  tab = at_well("Moon Pool")
  begin(tab, beginning)
  tab.double_click("Blue 7")
  tab.click("Blue jar")
  expect tab.is_visible("Chalk 7 on Blue")
  tab
}

test "after any wipe, the page shows just what it would after a reload" {
  set_time_limit(120s)
  beginning = Beginning.all[each(0..Beginning.all.size)]
  tab = in_mid_thought(beginning)
  match Wiper.all[each(0..Wiper.all.size)] {
    :this_tab => wipe(tab)
    :another_tab => wipe(open_tab("/"))
    // This tab sleeps through the wipe, and wakes to a game that has come to the same point.
    :another_tab_that_replays => {
      other = open_tab("/", browser: "other")
      other.store(:local, "journey", tab.stored(:local, "journey"))
      wipe(other)
      begin(other, beginning)
      tab.store(:local, "journey", other.stored(:local, "journey"))
    }
  }

  shown = tab.screen()
  tab.reload()
  expect shown == tab.screen()
}

test "another tab that takes its marks back, or plays on, leaves the choice" {
  set_time_limit(120s)
  beginning = Beginning.all[each(0..Beginning.all.size)]
  (tab, other) = (in_mid_thought(beginning), open_tab("/"))
  match beginning {
    :moved => make(other, "+A")
    :penciled => other.click("Blue 4, penciled out")
    :supposed => other.click("Rub out")
  }

  expect tab.texts(css(".note button")) == ["Chalk 7 on Blue"]
}

test "a game that's put in this one's place takes the choice, even if an older build saved it" {
  tab = in_mid_thought(:moved)
  tab.store(:local, "journey", `{"at":"moon","visits":[["moon",{"seed":4,"acts":[]}]]}`)
  expect tally(tab) == "0 moves" and tab.count(css(".note button")) == 0
}
