import test_tabs { BrowserTab, css, wait }
import ./playing { open_kitchen, step, ticket }

with test_tabs

test "pointing at a ticket picks out its bars, until the ticket leaves" {
  tab = open_kitchen()
  tab.set_frame_rate(4)
  tab.click("4×")
  tab.click("Start")
  tab.hover(css("[aria-label='Table 1'] time"))
  expect tab.texts(css(".bar:not(.dimmed) b")) == ["T1", "T1", "T1", "T1", "T1"]
  wait(16s)
  expect tab.texts(css(".bar:not(.dimmed) b")).has("T2")
}

fn lit_tables(tab: BrowserTab) -> List<Text> {
  lit = tab.texts(css(".bar:not(.dimmed) b"))
  ["T1", "T2", "T3"].map(it => "{it}").filter(it => lit.has(it))
}

test "the focus in a ticket picks out its bars" {
  set_time_limit(120s)
  tab = open_kitchen()
  tab.focus("More")
  for _ in ["Steak frites", "Salmon", "Fish & chips", "Rush"] {
    tab.press("tab")
    expect lit_tables(tab) == ["T1"]
  }

  expect tab.is_focused("Rush table 1")
  for _ in ["Garlic prawns", "Fish & chips", "Burger", "Rush", "Hold"] {
    tab.press("tab")
    expect lit_tables(tab) == ["T2"]
  }

  tab.press("tab")
  expect lit_tables(tab) == ["T1", "T2"]
}

test "between the pointer and the focus, the one that moved last wins" {
  tab = open_kitchen()
  tab.hover(css("[aria-label='Table 2'] time"))
  tab.focus("Rush table 1")
  expect lit_tables(tab) == ["T1"]
  tab.hover(css("[aria-label='Table 2'] .table-chip"))
  expect lit_tables(tab) == ["T2"]

  // When one of them leaves the tickets, the other still counts.
  tab.hover(css(".clock"))
  expect lit_tables(tab) == ["T1"]
  tab.hover(css("[aria-label='Table 2'] time"))
  tab.focus("More")
  expect lit_tables(tab) == ["T2"]
}

// Table 1's mains leave at 7:13, and its ticket stays until 7:15.
test "a button that goes while it has the focus leaves nothing picked out" {
  tab = open_kitchen(12)
  tab.focus("Rush table 1")
  expect lit_tables(tab) == ["T1"]
  tab.press("n")
  expect tab.count(css("[aria-label='Table 1']")) == 1 and lit_tables(tab) == ["T1", "T2", "T3"]
}

// Table 6's ticket is the last to leave, and the evening closes as it does.
test "a ticket that had the pointer at closing isn't picked out in the next service" {
  tab = open_kitchen(51, evening: :early)
  tab.hover(css("[aria-label='Table 6'] time"))
  tab.press("n")
  tab.click("Same guests again")
  step(tab, 25)
  expect not ticket(tab, 6).is_empty() and tab.count(css(".bar.dimmed")) == 0
  tab.hover(css("[aria-label='Table 6'] time"))
  expect tab.count(css(".bar.dimmed")) > 0
}
