import test_tabs { css, open_tab }
import ./helpers { make }

with test_tabs

test "the jar that poured is the one that travels, and the picture says how the pour ended" {
  tab = open_tab("/")
  make(tab, "+A AB")
  expect tab.texts(css(".traveling text")) == ["3"] and tab.texts(css(".cry")) == ["Ran dry"]
  make(tab, "BA")
  expect tab.texts(css(".traveling text")) == ["B"] and tab.texts(css(".cry")) == ["Both at once!"]
  make(tab, "AB +A AB")
  expect tab.texts(css(".cry")) == ["To the brim"]
  make(tab, "AB")
  expect tab.count(css(".traveling, .stream, .cry")) == 0
}
