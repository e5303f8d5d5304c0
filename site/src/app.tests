import test_tabs { css, open_tab, wait }

with test_tabs

test "the clock waits to be started, and then takes four seconds a minute" {
  tab = open_tab("/")
  tab.set_frame_rate(4)
  wait(10s)
  expect tab.texts(css(".clock")) == ["7:00"]
  tab.click("Start")
  wait(9s)
  expect tab.texts(css(".clock")) == ["7:02"]
  tab.click("4×")
  wait(3s)
  tab.click("Pause")
  wait(10s)
  expect tab.texts(css(".clock")) == ["7:05"]
  tab.click("+1 min")
  expect tab.texts(css(".clock")) == ["7:06"] and tab.is_visible("Resume")
}

test "the first ticket is timed backward from its steak" {
  tab = open_tab("/")
  expect tab.texts(css("[aria-label='Table 1'] :is(h3, li)"))
    == ["Mains out 7:13", "Steak frites 7:01", "Salmon 7:05", "Fish & chips 7:07"]
}
