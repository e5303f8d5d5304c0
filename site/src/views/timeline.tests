import test_tabs { BrowserTab, css }
import ../playing { open_kitchen }

with test_tabs

fn lit_tables(tab: BrowserTab) -> List<Text> {
  lit = tab.texts(css(".bar:not(.dimmed) b"))
  ["T1", "T2", "T3"].map(it => "{it}").filter(it => lit.has(it))
}

test "the focus in a ticket picks out its bars" {
  tab = open_kitchen()
  tab.press_in("More", "tab")
  expect tab.is_focused("Rush table 1") and lit_tables(tab) == ["T1"]
  for _ in ["Rush", "Hold"] {
    tab.press("tab")
    expect lit_tables(tab) == ["T2"]
  }

  tab.press("tab")
  expect lit_tables(tab) == ["T1", "T2"]
}

test "between the pointer and the focus, the one that moved last wins" {
  tab = open_kitchen()
  tab.hover(css("[aria-label='Table 2'] time"))
  tab.focus("Rush table 1")
  expect lit_tables(tab) == ["T1"]
  tab.hover(css("[aria-label='Table 2'] .table-chip"))
  expect lit_tables(tab) == ["T2"]

  // When one of them leaves the tickets, the other still counts.
  tab.hover(css(".clock"))
  expect lit_tables(tab) == ["T1"]
  tab.hover(css("[aria-label='Table 2'] time"))
  tab.focus("More")
  expect lit_tables(tab) == ["T2"]
}

// Table 1's mains leave at 7:13, and its ticket stays until 7:15.
test "a button that goes while it has the focus leaves nothing picked out" {
  tab = open_kitchen(12)
  tab.focus("Rush table 1")
  expect lit_tables(tab) == ["T1"]
  tab.press("n")
  expect tab.count(css("[aria-label='Table 1']")) == 1 and lit_tables(tab) == ["T1", "T2", "T3"]
}
