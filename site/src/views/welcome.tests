import test_tabs { css, open_tab }

with test_tabs

test "the first screen's diagram starts four dishes so that they finish together" {
  tab = open_tab("/")
  expect tab.texts(css(".diagram .name"))
    == ["7:00 Steak frites", "7:02 Risotto", "7:04 Salmon", "7:06 Fish & chips"]
  expect tab.is_visible("Four starts, one finish: all out at 7:12.")
}
