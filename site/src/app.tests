import test_tabs { css, open_tab }

with test_tabs

test "the drawing has a window for every home" {
  tab = open_tab("/")
  expect tab.count(css(".window")) == 104
}
