import test_tabs { css }
import ../playing {
  drop_first_steak, log_lines, open_kitchen, report_row, skip_to_closing, step, style, ticket,
  tip_of,
}

with test_tabs

test "plates cool while they wait for a remake, and come back if they go out cold" {
  tab = drop_first_steak()
  expect tab.is_visible("No plates are waiting.")
  step(tab, 5)
  expect tab.texts(css(".warmth-hot .degrees")) == ["74°", "74°"]
  expect style(tab, "Refire Salmon, table 1 seat 2", "--chill") == 0
  expect tab.texts(css(".reason")) == ["T1 rest in 8 min"]
  step(tab, 3)
  expect tab.texts(css(".warmth-lukewarm .degrees")) == ["60°", "60°"]
  step(tab, 4)
  expect tab.texts(css(".warmth-cold .degrees")) == ["47°", "47°"]
  expect style(tab, "Refire Salmon, table 1 seat 2", "--chill") == 1
  step(tab, 3)
  expect tab.texts(css("[aria-label='Table 1'] .stage-waiting > :first-child"))
    == ["Salmon↻", "Fish & chips↻"]
}

test "a waiting plate can be refired, or sent ahead" {
  tab = drop_first_steak()
  step(tab, 6)
  tab.click("Refire Fish & chips, table 1 seat 3")
  tab.click("Send table 1 now")
  expect ticket(tab, 1)
    == ["Mains out 7:21", "Steak frites↻ grill", "Salmon sent", "Fish & chips↻ 7:15", "5 min late"]
  expect tab.texts(css(".reason")) == ["T1 away!"] and not tab.is_visible("Send table 1 now")
  expect tab.is_disabled("Refire Salmon, table 1 seat 2")
}

test "the tips, the log and the report tell a plate that's binned from one that's sent" {
  tab = drop_first_steak()
  step(tab, 6)
  fish = "Refire Fish & chips, table 1 seat 3"
  expect tip_of(tab, fish) == "Bin this plate and cook another"
  expect tip_of(tab, "Send table 1 now") == "Send these ahead of the rest"
  for button in [fish, "Send table 1 now"] { tab.click(button) }
  expect tip_of(tab, "Refire Salmon, table 1 seat 2") == "On its way to the table"
  expect log_lines(tab)[..2]
    == ["7:14 Table 1 got some of its mains ahead.", "7:14 Table 1's fish & chips went in the bin."]
  skip_to_closing(tab)
  expect report_row(tab, 1) == ["Remakes 5 min", "5 minutes late, 1 split course", "69°", "80"]
}

test "a double click on the pass doesn't also bin the plate that slides under the pointer" {
  set_time_limit(120s)
  tab = drop_first_steak()
  step(tab, 6)

  // Asking about the layout moves this test to Chromium, where the second click lands by position.
  expect not tab.overflows_horizontally(css(".shelf"))
  tab.double_click("Refire Salmon, table 1 seat 2")
  expect ticket(tab, 1).has("Salmon↻ 7:15") and ticket(tab, 1).has("Fish & chips pass going cold")
}

// Table 4 are slow eaters, whose soup goes out at 7:17 and is cleared at 7:32.
test "mains can't be sent to a table that's still on its starters" {
  tab = open_kitchen(11)
  tab.click("Rush table 4")
  step(tab, 20)
  expect tab.texts(css(".reason")).has("T4 still on starters")
  expect not tab.is_visible("Send table 4 now")
  step(tab, 1)
  expect ticket(tab, 4).has("Starters cleared") and tab.is_visible("Send table 4 now")
}
