// When an open tip closes. What each tip says is tested with its button.
import test_tabs { css, role, wait }
import ../playing { open_kitchen, reopen, rush_warnings, step, tip_of }
import ../rules/sitting { Sitting }

with test_tabs

test "an open tip closes once the clock has made it untrue" {
  tab = open_kitchen(28, evening: :early)
  tab.set_frame_rate(4)
  tab.click("Resume")
  tab.hover("Rush table 6")
  wait(6s)
  expect tab.has_text(role(:tooltip), "Spoils") and tip_of(tab, "Rush table 6").contains("Spoils")
  wait(4s)
  expect rush_warnings(tab, 6) is none and tab.texts(role(:tooltip)).is_empty()
}

test "a hold's open tip closes once the clock has made it untrue, and no sooner" {
  set_time_limit(120s)
  tab = open_kitchen(22, evening: :early)
  tab.click("Hold table 5")
  tab.set_frame_rate(4)
  tab.click("Resume")
  if each(true, false) { tab.hover("Hold table 5") } else { tab.press_in("Rush table 5", "tab") }
  wait(6s)
  expect tab.texts(css(".clock")) == ["7:23"]
  expect tab.texts(role(:tooltip))
    == ["Press again to lift the hold. The mains move from 7:52 to 7:40."]
  wait(4s)
  expect tab.texts(css(".clock")) == ["7:24"] and tab.texts(role(:tooltip)).is_empty()
}

// With these guests, table 3's tip at 7:13 has the very words that table 4's had at 7:12.
test "a tip that has become untrue closes, even if it's true of the button that has the focus" {
  tab = reopen(Sitting(:early, 8))
  step(tab, 12)
  tab.set_frame_rate(4)
  tab.click("Resume")
  tab.focus("Hold table 3")
  tab.hover("Hold table 4")
  wait(2s)
  words = tip_of(tab, "Hold table 4")
  expect tab.texts(role(:tooltip)) == [words]
  wait(3s)
  expect tip_of(tab, "Hold table 3") == words and tip_of(tab, "Hold table 4") != words
  expect tab.texts(role(:tooltip)).is_empty()
}

test "a bar's tip stays open as the clock runs, while it's true" {
  tab = open_kitchen(1)
  tab.set_frame_rate(4)
  tab.click("Resume")
  tab.hover("T1 Steak frites, 7:01 to 7:10")
  wait(5s)
  expect tab.texts(css(".clock, [role=tooltip]")) == ["7:02", "T1 Steak frites, 7:01 to 7:10"]
}
