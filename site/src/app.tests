import test_tabs { css, open_tab }

with test_tabs

test "the journey begins by day" {
  tab = open_tab("/")
  expect tab.count(css(".sun")) > 0 and tab.count(css(".star")) == 0
}

test "only the smallest jar shows its size, and the camel shows its ration" {
  tab = open_tab("/")
  expect tab.texts(css(".pot text")) == ["3", "B"]
  expect tab.texts(css(".ration")) == ["4"]
}
