import test_tabs { BrowserTab, css }
import ../playing { open_kitchen, step, ticket }

with test_tabs

fn marked_lines(tab: BrowserTab) -> List<Text> { tab.texts(css(".ticket li:has(.mark)")) }

// That leaves table 5's steak ready at 7:40, for mains that are out at 7:52.
fn rush_past_a_steak() -> BrowserTab {
  tab = open_kitchen(28, evening: :early)
  expect marked_lines(tab).is_empty()
  tab.click("Rush table 6")
  tab
}

test "a plate reads going cold beside its place, then cold, until it leaves" {
  tab = rush_past_a_steak()
  expect ticket(tab, 5).has("Mains out 7:52")
    and ticket(tab, 5).has("Steak frites grill going cold")
  expect marked_lines(tab) == ["Steak frites grill going cold"]
  step(tab, 18)
  expect marked_lines(tab) == ["Steak frites pass going cold"]
  step(tab, 1)
  expect marked_lines(tab) == ["Steak frites pass cold"]
  step(tab, 5)
  expect marked_lines(tab).is_empty()
}

test "sending a plate ahead takes its mark away" {
  tab = rush_past_a_steak()
  step(tab, 12)
  expect marked_lines(tab) == ["Steak frites pass going cold"]
  tab.click("Send table 5 now")
  expect marked_lines(tab).is_empty() and ticket(tab, 5).has("Steak frites sent")
}
