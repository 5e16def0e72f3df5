import test_tabs { css, open_tab }
import ./helpers { at_well, holdings, make, note, proof_of_five }

with test_tabs

test "the ledger starts blank, and filling a jar writes nothing in it" {
  tab = open_tab("/")
  make(tab, "+A +B -A")
  expect tab.texts(css(".size")) == ["4", "5", "6", "7", "8"] and tab.count(css(".struck")) == 0
  expect tab.texts(css(".standing")) == ["5 possibilities left"] and tab.count(css(".blank")) == 1
}

test "each pour becomes a statement, and strikes the sizes that it contradicts" {
  tab = open_tab("/")
  make(tab, "+A AB +A AB")
  expect tab.texts(css(".event")) == ["Amber into Blue: brimmed", "Amber into Blue: ran dry"]
  expect tab.texts(css(".count")) == ["2", "1"]
  expect tab.texts(css(".statement")) == ["B < 6", "B > 3"]
  expect tab.texts(css(".lesson")) == ["Rules out 6–8 for Blue", "Nothing new"]
  expect tab.texts(css(".struck")) == ["6", "7", "8"]
  expect tab.texts(css(".standing")) == ["2 possibilities left"]
  tab.click("Blue 4")
  expect note(tab) == "Blue could still take 4."
}

test "a struck size names the pour that struck it" {
  tab = open_tab("/")
  make(tab, proof_of_five)
  expect tab.texts(css(".statement")) == ["2B > 9", "2B > 6", "B < 6", "B > 3"]
  expect tab.texts(css(".chalked")) == ["5"] and tab.is_visible("Every size is known")
  tab.click("Blue 4, ruled out")
  expect note(tab) == "Blue can't take 4. Pour 4 ruled that out."
  tab.click("Blue 7, ruled out")
  expect note(tab) == "Blue can't take 7. Pour 2 ruled that out."
}

test "a pour between two unknown jars can strike sizes from both" {
  tab = at_well("Salt Flats", "+B BC")
  expect tab.texts(css(".standing")) == ["21 possibilities left"]
  make(tab, "+B BC")
  expect tab.texts(css(".statement")) == ["2B < C", "B < C"]
  expect tab.texts(css(".lesson"))
    == ["Rules out 5–9 for Blue; 5–8 for Coral", "Rules out 10 for Blue; 4 for Coral"]
  expect tab.texts(css(".blue .chalked")) == ["4"]
  expect tab.texts(css(".coral .size:not(.struck)")) == ["9", "10"]
}

test "a pour may rule out only combinations, or say nothing about any unknown jar" {
  tab = at_well("Salt Flats", "+A AB BA AB +C CB")
  expect tab.texts(css(".statement")) == ["C + 3 > B", "B > 3", "–", "B > 3"]
  expect tab.texts(css(".event"))[2] == "Blue into Amber: both at once"
  expect tab.texts(css(".lesson"))[0] == "Rules out some combinations"
  expect tab.texts(css(".standing")) == ["39 possibilities left"] and tab.count(css(".struck")) == 0
}

test "the fourth jar is written up, struck and kept secret like the others" {
  tab = at_well("Great Mirage", "+A AD +A AD")
  expect tab.texts(css(".event")) == ["Amber into Damson: ran dry", "Amber into Damson: ran dry"]
  expect tab.texts(css(".statement")) == ["D > 12", "D > 6"]
  expect tab.texts(css(".lesson")) == ["Rules out 7–12 for Damson", "Nothing new"]
  expect tab.texts(css(".damson .struck")) == ["7", "8", "9", "10", "11", "12"]
  expect tab.count(css(".struck")) == 6 and tab.count(css(".chalked, .gauge span")) == 0
  expect tab.texts(css(".pot text")).sorted() == ["6", "B", "C", "D"]
  make(tab, "+D")
  expect holdings(tab) == ["0 liters", "0 liters", "0 liters", "D liters"]
}
