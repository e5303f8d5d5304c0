// What has to hold of the whole page. Each view has its own tests beside it.
import test_tabs { BrowserTab, css, open_tab, wait }
import ./playing {
  better_call, calls_and_worths, heading, open_kitchen, report_row, score, skip_to_closing, step,
  ticket, try_it,
}

with test_tabs

test "the example in README.md runs as it's shown" {
  tab = open_kitchen(evening: :early)
  expect heading(tab) == ["Early doors", "7:00"]
  for _ in 0..28 { tab.press("n") }
  expect ticket(tab, 6).has("5 min late, stove full") and ticket(tab, 6).has("Mains out 7:50")
  expect tab.texts("Rush table 6") == ["Rush −8 min spoils 1"]
  tab.click("Rush table 6")
  expect ticket(tab, 6).has("Mains out 7:42")
    and ticket(tab, 5).has("Steak frites grill going cold")
  skip_to_closing(tab)
  expect score(tab) == ["81"] and tab.has_text(css(".verdict"), "would have scored 84")
  expect report_row(tab, 5)[0] == "Stove 19 min, Remakes 12 min"
  expect calls_and_worths(tab) == ["7:28 Rushed table 6", "−3"]
  expect better_call(tab) == ["Rush table 5 at 7:20, for a score of 95."]
  try_it(tab)
  expect heading(tab) == ["Early doors Retake", "7:20"] and tab.texts("Rush table 5") == ["Rushed"]
  skip_to_closing(tab)
  expect score(tab) == ["95"] and tab.is_visible("That's 14 points better than last time.")
}

test "every screen fits a phone" {
  set_time_limit(120s)
  tab = open_tab("/")
  tab.resize(360, 740)
  expect not tab.overflows_horizontally(css("html"))
  for button in ["Work Friday rush", "More", "Skip to closing", "Let it run"] {
    tab.click(button)
    expect not tab.overflows_horizontally(css("html"))
  }
}

// Toasts are clipped to their list, so it's the list that's measured.
fn expect_toasts_hide_nothing(tab: BrowserTab) {
  wait(500ms)
  shown = tab.bounding_box(css(".toasts"))
  expect tab.count(css(".toast")) >= 3 and tab.is_visible(css(".toast:first-child"))
  expect shown.y >= 0.0 and shown.height >= 100.0 and shown.y + shown.height <= 768.0
  for box in tab.bounding_boxes(css(".ticket, button:not(.toast *), select, .log li")) {
    expect not shown.overlaps(box)
  }
}

// With no steak, most tables that order bring a toast.
test "on a small laptop, toasts hide no ticket, button or log line, however it's scrolled" {
  set_time_limit(120s)
  tab = open_kitchen()
  tab.resize(1366, 768)
  tab.click("Steak frites sold out")
  step(tab, 40)
  expect_toasts_hide_nothing(tab)
  tab.scroll_by(css(".log"), 0.0, 300.0)
  expect_toasts_hide_nothing(tab)
  for button in ["More", "Skip to closing"] { tab.click(button) }
  expect_toasts_hide_nothing(tab)
  tab.click("Let it run")
  expect_toasts_hide_nothing(tab)
  tab.click("Other evenings")
  expect_toasts_hide_nothing(tab)
}

test "pressing things at random in the thick of a service breaks nothing" {
  set_time_limit(5m)
  tab = open_kitchen(30)
  tab.set_frame_rate(4)
  tab.run_random_steps(80)
}
