import test_tabs { css, open_tab }

with test_tabs

test "the example's totals show at once" {
  tab = open_tab("/")
  expect tab.texts(css(".masthead dd")) == ["20", "1,506", "16 h 30 min", "91.27"]
}
