import test_tabs { BoundingBox, BrowserTab, css }
import ../playing {
  drop_table_threes_steak, marked_lines, open_kitchen, rush_past_a_steak, step, ticket,
}

with test_tabs

test "a plate reads going cold beside its place, then cold, until it leaves" {
  tab = rush_past_a_steak()
  expect ticket(tab, 5).has("Mains out 7:52")
    and ticket(tab, 5).has("Steak frites grill going cold")
  expect marked_lines(tab) == ["Steak frites grill going cold"]
  step(tab, 18)
  expect marked_lines(tab) == ["Steak frites pass going cold"]
  step(tab, 1)
  expect marked_lines(tab) == ["Steak frites pass cold"]
  step(tab, 5)
  expect marked_lines(tab).is_empty()
}

test "sending a plate ahead takes its mark away" {
  tab = rush_past_a_steak()
  step(tab, 12)
  expect marked_lines(tab) == ["Steak frites pass going cold"]
  tab.click("Send table 5 now")
  expect marked_lines(tab).is_empty() and ticket(tab, 5).has("Steak frites sent")
}

fn is_inside(inner: BoundingBox, outer: BoundingBox) -> Bool {
  outer.x <= inner.x
    and inner.x + inner.width <= outer.x + outer.width
    and outer.y <= inner.y
    and inner.y + inner.height <= outer.y + outer.height
}

fn expect_readable(tab: BrowserTab, words: Str, within: Str) {
  tab.resize(1366, 768)
  tab.set_reduced_motion(true)
  expect not tab.overflows_horizontally(css(".ticket, .ticket :is(.courses, li, .mark, button)"))
  for box in tab.bounding_boxes(css(words)) {
    for frame in [within, ".ticket", ".rail"] {
      expect tab.bounding_boxes(css(frame)).any(it => is_inside(box, it))
    }
  }
}

test "on a small laptop, a rush's warning and the marks that it leaves can be read in full" {
  set_time_limit(120s)
  tab = drop_table_threes_steak()
  expect_readable(tab, ".spoils", ".rush")
  tab.click("Rush table 4")
  expect_readable(tab, ".mark", ".courses")
}

test "on a small laptop, a ticket of seven plates has room for its marks" {
  set_time_limit(120s)
  tab = open_kitchen(39, evening: :short_grill)
  tab.click("Drop Garlic prawns, table 9 seat 2")
  expect marked_lines(tab) == List.filled(2, "Calamari fryer going cold")
  expect_readable(tab, ".mark, .ticket li, .trouble", ".courses")
}
