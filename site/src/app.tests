// What has to hold of the whole page. Each view has its own tests beside it.
import test_tabs { BrowserTab, css, open_tab, wait }
import ./playing { open_kitchen, step }

with test_tabs

test "every screen fits a phone" {
  set_time_limit(120s)
  tab = open_tab("/")
  tab.resize(360, 740)
  expect not tab.overflows_horizontally(css("html"))
  for button in ["Work Friday rush", "More", "Skip to closing", "Let it run"] {
    tab.click(button)
    expect not tab.overflows_horizontally(css("html"))
  }
}

// Toasts are clipped to their list, so it's the list that's measured.
fn expect_toasts_hide_nothing(tab: BrowserTab) {
  wait(500ms)
  shown = tab.bounding_box(css(".toasts"))
  expect tab.count(css(".toast")) >= 3 and tab.is_visible(css(".toast:first-child"))
  expect shown.y >= 0.0 and shown.height >= 100.0 and shown.y + shown.height <= 768.0
  for box in tab.bounding_boxes(css(".ticket, button:not(.toast *), select, .log li")) {
    expect not shown.overlaps(box)
  }
}

// With no steak, most tables that order bring a toast.
test "on a small laptop, toasts hide no ticket, button or log line, however it's scrolled" {
  set_time_limit(120s)
  tab = open_kitchen()
  tab.resize(1366, 768)
  tab.click("Steak frites sold out")
  step(tab, 40)
  expect_toasts_hide_nothing(tab)
  tab.scroll_by(css(".log"), 0.0, 300.0)
  expect_toasts_hide_nothing(tab)
  for button in ["More", "Skip to closing"] { tab.click(button) }
  expect_toasts_hide_nothing(tab)
  tab.click("Let it run")
  expect_toasts_hide_nothing(tab)
  tab.click("Other evenings")
  expect_toasts_hide_nothing(tab)
}

test "pressing things at random in the thick of a service breaks nothing" {
  set_time_limit(5m)
  tab = open_kitchen(30)
  tab.set_frame_rate(4)
  tab.run_random_steps(80)
}
