import test_tabs { css, wait }
import ../playing { drop_first_steak, open_kitchen, step, walk_out }

with test_tabs

test "the clock waits to be started, and then takes four seconds a minute" {
  tab = open_kitchen()
  tab.set_frame_rate(4)
  wait(10s)
  expect tab.texts(css(".clock")) == ["7:00"]
  tab.click("Start")
  wait(9s)
  expect tab.texts(css(".clock")) == ["7:02"]
  tab.click("4×")
  wait(3s)
  tab.click("Pause")
  wait(10s)
  expect tab.texts(css(".clock")) == ["7:05"]
  tab.click("+1 min")
  expect tab.texts(css(".clock")) == ["7:06"] and tab.is_visible("Resume")
}

test "at 2×, a minute takes two seconds" {
  tab = open_kitchen()
  tab.set_frame_rate(4)
  tab.click("2×")
  tab.click("Start")
  wait(9s)
  expect tab.texts(css(".clock")) == ["7:04"]
}

test "leaving stops the clock to ask, and the next evening starts afresh" {
  tab = open_kitchen(3)
  tab.set_frame_rate(4)
  tab.click("Resume")
  tab.click("More")
  tab.click("Leave")
  wait(10s)
  tab.press("escape")
  expect tab.texts(css(".clock")) == ["7:03"]
  walk_out(tab)
  tab.click("Work Half a grill")
  wait(10s)
  expect tab.texts(css("h1, .clock, .load"))
    == ["Half a grill", "7:00", "0 of 2", "0 of 3", "0 of 3"]
}

// Table 1 takes off 15 for being five minutes late, and 5 for the split. Table 2 has no complaint.
test "the running score is the mean of the tables that have finished" {
  tab = drop_first_steak()
  step(tab, 5)
  tab.click("Send table 1 now")
  step(tab, 10)
  expect tab.texts(css(".progress > *")) == ["2 of 14 tables done", "Score 90"]
}
