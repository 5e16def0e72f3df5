// What the page tests share.
import json
import test_tabs { BrowserTab, css, open_blank_tab, open_tab, role }
import ./guide
import ./journey { Journey, Visit }
import ./route { Well }

pub fn at_well(well: Str, moves: Str = "") -> BrowserTab {
  tab = open_tab("/")
  travel_to(tab, well)
  make(tab, moves)
  tab
}

pub fn open_touch_screen() -> BrowserTab {
  tab = open_blank_tab()
  tab.add_touch_screen()
  tab.visit("/")
  tab
}

table jar_called(letter: u8) -> Str {
  'A'  => "Amber"
  'B'  => "Blue"
  'C'  => "Coral"
  else => "Damson"
}

// In `moves`, "+A" fills Amber, "-A" empties it, and "AB" pours it into Blue.
pub fn make(tab: BrowserTab, moves: Str) {
  for move in moves.words() {
    match move[0] {
      '+' => tab.click("Fill {jar_called(move[1])}")
      '-' => tab.click("Empty {jar_called(move[1])}")
      else => {
        tab.click("{jar_called(move[0])} jar")
        tab.click("{jar_called(move[1])} jar")
      }
    }
  }
}

// At the first well, these prove that Blue takes 5, and leave 1 liter in it and 3 in Amber.
pub const proof_of_five = "+B BA -A BA +B BA -A BA"

// These prove it too, and leave Zahra's 4 liters in Blue, with Amber empty.
pub const opening = "+A AB +A AB -B AB +A AB"

pub const not_done = "Another tab changed the journey, so that wasn't done."
pub const no_jar = "Pick up a jar first, and then choose where to take it."

pub fn message(tab: BrowserTab) -> Text { tab.texts(css(".message")).join("") }
pub fn tally(tab: BrowserTab) -> Text { tab.texts(css(".tally")).join("") }
pub fn holdings(tab: BrowserTab) -> List<Text> { tab.texts(css(".holding")) }
pub fn note(tab: BrowserTab) -> Text { tab.texts(css(".note p")).join("") }
pub fn stars(tab: BrowserTab) -> List<Text> { tab.texts(css(".trail .stars")) }
pub fn travel_to(tab: BrowserTab, well: Str) { tab.click(css(".place", text: well)) }

pub fn has_notice(tab: BrowserTab) -> Bool {
  notice = "Your changes couldn't be saved on this device."
  tab.texts(role(:alert)).any(text => text.contains(notice))
}

pub fn serve(tab: BrowserTab, jar: Str, camel: Str) {
  tab.click("{jar} jar")
  tab.click(css("[aria-label^={camel}]"))
}

// This takes 10 moves.
pub fn win_first_well(tab: BrowserTab) {
  make(tab, "{proof_of_five} AB")
  serve(tab, "Blue", "Zahra")
}

// A size of "?" takes the supposed one back.
pub fn suppose(tab: BrowserTab, jar: Str, size: Str) { tab.type("Suppose a size for {jar}", size) }

// What the slate shows as supposed, such as "C 16, D 8".
pub fn suppositions(tab: BrowserTab) -> Text {
  var shown = List<Text>()
  for letter in tab.texts(css(".slate label > span")) {
    size = tab.value("Suppose a size for {jar_called(letter[0])}")
    if size != "" { shown.push("{letter} {size}") }
  }

  shown.join(", ")
}

// Each clue, as a screen reader has it.
pub fn clues(tab: BrowserTab) -> List<Text> { tab.texts(css(".slate li")) }

pub fn chalk(tab: BrowserTab, jar: Str, size: Int) {
  tab.double_click("{jar} {size}")
  tab.click("Chalk {size} on {jar}")
}

// This agrees to the question, so it's for a game that has begun and isn't won.
pub fn wipe(tab: BrowserTab, button: Str = "Start over") {
  tab.click(button)
  tab.click("Wipe it")
}

// These leave four clues on the slate at the Well of Stars.
pub const four_clues = "+C CD DB CD DA AD +A AD DC AD BD +B BA BD"

pub fn saved_in(tab: BrowserTab) -> Journey? {
  json.try_decode<Journey>(try tab.stored(:local, "journey"))
}

// To the tab, this is another tab's save.
pub fn store_journey(tab: BrowserTab, journey: Journey, is_heard: Bool = true) {
  tab.store(:local, "journey", json.encode(journey), is_heard: is_heard)
}

// A journey that has been to just one well.
pub fn journey_at(well: Well, visit: Visit) -> Journey {
  Journey { at: well, visits: Map.of([well], place => (place, visit)) }
}

// The well's first jars, as the guide would play them.
pub fn won_by_the_guide(well: Well) -> Visit {
  var game = well.deal(well.first_seed), visit = Visit { seed: well.first_seed }
  while guide.advice(game) is some(act) {
    _ = game.play(act)
    visit.acts.push(act)
  }

  visit
}
