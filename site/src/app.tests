import test_tabs { css, open_tab }

with test_tabs

test "the journey begins by day" {
  tab = open_tab("/")
  expect tab.count(css(".sun")) > 0 and tab.count(css(".star")) == 0
}
