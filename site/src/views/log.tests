import test_tabs { css }
import ../playing { drop_first_steak, log_lines, step }

with test_tabs

test "the log has the newest first, and food that comes back is announced" {
  tab = drop_first_steak()
  expect log_lines(tab) == [
    "7:08 Table 1's steak frites hit the floor.",
    "7:05 Table 3 ordered for 4.",
    "7:05 Table 2's starters are away.",
    "7:00 Table 2 ordered for 2.",
    "7:00 Table 1 ordered for 3.",
  ]
  step(tab, 14)
  expect tab.count(css(".toast")) == 0
  step(tab, 1)
  expect tab.has_text(
    css(".toast"),
    "Table 1 sent back cold salmon. Table 1 sent back cold fish & chips.",
  )
}
