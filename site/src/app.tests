import test_tabs { css, open_tab }

with test_tabs

test "the map shows the whole town" {
  tab = open_tab("/")
  expect tab.count(css(".map .figure")) == 26
}
