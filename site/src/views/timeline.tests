import test_tabs { BrowserTab, css, role, wait }
import ../playing { open_kitchen, sell_out, style }

with test_tabs

test "the plan draws each step at its station, from its start to its end" {
  tab = open_kitchen(1)
  steak = css(".tone-grill [aria-label='T1 Steak frites, 7:01 to 7:10'].started")
  salmon = css(".tone-stove [aria-label='T1 Salmon, 7:09 to 7:13']:not(.started)")
  expect [steak, salmon].map(bar => (style(tab, bar, "--from"), style(tab, bar, "--to")))
    == [(1, 10), (9, 13)]
  expect style(tab, css("[aria-label='T1 Salmon, 7:05 to 7:09']"), "--place") == 1
  expect tab.texts(css(".leaving")) == ["T2", "T1", "T2"]
  expect style(tab, css(".leaving", text: "T1"), "--from") == 13
  expect style(tab, css(".track"), "--now") == 1
}

fn tab_to_plan(tab: BrowserTab) {
  tab.press_in("Onion soup sold out", "shift+tab")
  expect tab.is_focused(css(".chart"))
}

fn focused_bar(tab: BrowserTab) -> Text? { tab.attribute(css(".bar:focus"), "aria-label") }

test "the plan is one Tab stop, whose arrow keys show a bar's times" {
  set_time_limit(120s)
  tab = open_kitchen()
  tab.press_in("Tell me more", "tab")
  tab.press("right")
  wait(1s)
  expect focused_bar(tab) == "T1 Steak frites, 7:01 to 7:10"
  for it in [css(".times"), role(:tooltip)] {
    expect tab.texts(it) == ["T1 Steak frites, 7:01 to 7:10"]
  }

  tab.press("tab")
  expect tab.is_focused("Onion soup sold out") and tab.count(css(".times")) == 0
  tab_to_plan(tab)
  tab.press("down")
  expect focused_bar(tab) == "T1 Steak frites, 7:01 to 7:10"
  tab.press("shift+tab")
  expect tab.is_focused("Tell me more")
}

test "up and down go to the nearest bar in time, past empty rows" {
  tab = open_kitchen()
  tab.press_in(css(".chart"), "right")
  for (key, bar) in [
    ("up", "T1 Steak frites, 7:01 to 7:10"),
    ("down", "T1 Salmon, 7:05 to 7:09"),
    ("left", "T2 Garlic prawns, 7:01 to 7:03"),
    ("down", "T1 Fish & chips, 7:07 to 7:13"),
    ("up", "T1 Salmon, 7:05 to 7:09"),
    ("ctrl+left", "T1 Salmon, 7:05 to 7:09"),
  ] {
    tab.press(key)
    expect focused_bar(tab) == bar
  }
}

// At 7:46 there are bars over both edges, and table 12's frites begin just past the right one.
test "the right arrow reaches every bar that's in view, and doesn't shift the plan" {
  set_time_limit(120s)
  tab = open_kitchen(46)
  tab_to_plan(tab)
  window = tab.bounding_box(css(".window"))
  track = tab.bounding_box(css(".track"))
  var reached = Set<Text?>()
  for _ in 0..tab.count(css(".bar")) {
    tab.press("right")
    reached.add(tab.attribute(css(".bar:focus"), "id"))
    expect tab.bounding_box(css(".bar:focus")).overlaps(window)
    expect tab.bounding_box(css(".track")) == track
  }

  expect reached.size == tab.count(css(".bar")) and reached.size > 30
}

// Table 1's first steak is cut short at 7:04, and is out of view by 7:07.
test "the focus stays on a bar as time passes, and in the plan when the bar has gone" {
  tab = open_kitchen(3)
  tab.click("Drop Steak frites, table 1 seat 1")
  tab.press_in(css(".chart"), "right")
  for _ in 0..4 {
    expect tab.texts(css(".times")) == ["T1 Steak frites, 7:01 to 7:04"]
    tab.press("n")
  }

  expect tab.is_focused(css(".chart")) and tab.attribute(css(".chart"), "tabindex") == "0"
  tab.press("right")
  expect focused_bar(tab) == "T1 Steak frites, 7:04 to 7:13"
}

test "the arrow keys do nothing in an empty plan" {
  tab = open_kitchen()
  sell_out(tab, Dish.all)
  tab.press_in(css(".chart"), each("right", "up"))
  expect tab.count(css(".bar")) == 0 and tab.is_focused(css(".chart"))
}
