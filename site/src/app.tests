import test_tabs { BrowserTab, css, open_tab, wait }
import ./playing { drop_first_steak, open_kitchen, step, style, ticket, walk_out }
import ./rules/evening { Evening }
import ./rules/menu { Dish, Station }

with test_tabs

test "the clock waits to be started, and then takes four seconds a minute" {
  tab = open_kitchen()
  tab.set_frame_rate(4)
  wait(10s)
  expect tab.texts(css(".clock")) == ["7:00"]
  tab.click("Start")
  wait(9s)
  expect tab.texts(css(".clock")) == ["7:02"]
  tab.click("4×")
  wait(3s)
  tab.click("Pause")
  wait(10s)
  expect tab.texts(css(".clock")) == ["7:05"]
  tab.click("+1 min")
  expect tab.texts(css(".clock")) == ["7:06"] and tab.is_visible("Resume")
}

test "the first ticket is timed backward from its steak" {
  tab = open_kitchen()
  expect ticket(tab, 1)
    == ["Mains out 7:13", "Steak frites 7:01", "Salmon 7:05", "Fish & chips 7:07"]
}

test "each ticket shows the station that the planner found in its way" {
  tab = open_kitchen()
  var service = Evening.friday.open(Evening.friday.seed), seen = Set<Station>()
  for _ in 0..50 {
    for it in service.tickets {
      named = service.plan.forecasts
        .filter(forecast => forecast.table == it.table)
        .filter_map(forecast => forecast.held_by())
      lines = tab.texts(css("[aria-label='Table {it.table}'] .trouble"))
      expect lines.flat_map(line => Station.all.filter(station => line.contains(station.name)))
        == named
      for station in named { seen.add(station) }
    }

    step(tab, 1)
    service.tick()
  }

  expect seen.size == Station.all.size
}

// Reads the time that ends a line of a ticket, such as "Burger 7:26", as minutes since midnight.
fn minute_in(line: Str) -> Int? {
  (hour, minute) = (try line.cut_last(' ').1).cut(':')
  (try hour.to_int()) * 60 + try (try minute).to_int()
}

test "on Half a grill, tables 3 and 5 never show a main that's planned to go cold" {
  table = each(3, 5)
  tab = open_kitchen(evening: :short_grill)
  while ticket(tab, table).is_empty() { step(tab, 1) }
  lines = css("[aria-label='Table {table}'] .course:last-child :is(h3, li)")
  expect tab.texts(lines).all(line => minute_in(line) is not none)
  loop {
    shown = tab.texts(lines)
    times = shown.filter_map(line => minute_in(line))

    // A plate that has started shows its station in place of a time.
    if times.size < shown.size { break }
    for i in 1..shown.size {
      dish = Dish.all.first_where(it => shown[i].starts_with(it.label)) else panic("not a dish")
      expect times[0] - (times[i] + dish.minutes) < 7
    }

    step(tab, 1)
  }
}

test "the plan draws each step at its station, from its start to its end" {
  tab = open_kitchen(1)
  steak = css(".tone-grill [aria-label='T1 Steak frites, 7:01 to 7:10'].started")
  salmon = css(".tone-stove [aria-label='T1 Salmon, 7:09 to 7:13']:not(.started)")
  expect [steak, salmon].map(bar => (style(tab, bar, "--from"), style(tab, bar, "--to")))
    == [(1, 10), (9, 13)]
  expect style(tab, css("[aria-label='T1 Salmon, 7:05 to 7:09']"), "--place") == 1
  expect tab.texts(css(".leaving")) == ["T2", "T1", "T2"]
  expect style(tab, css(".leaving", text: "T1"), "--from") == 13
  expect style(tab, css(".track"), "--now") == 1
}

test "pointing at a ticket picks out its bars, until the ticket leaves" {
  tab = open_kitchen()
  tab.set_frame_rate(4)
  tab.click("4×")
  tab.click("Start")
  tab.hover(css("[aria-label='Table 1'] time"))
  expect tab.texts(css(".bar:not(.dimmed) b")) == ["T1", "T1", "T1", "T1", "T1"]
  wait(16s)
  expect tab.texts(css(".bar:not(.dimmed) b")).has("T2")
}

// At 7:03 the steak has been on since 7:01, and table 2's prawns have moved to the stove.
test "each station shows what it's cooking, and a dropped steak is started again" {
  tab = open_kitchen(3)
  expect tab.texts(css(".load")) == ["1 of 4", "0 of 3", "1 of 3"]
  expect tab.texts(css(".station .caption")) == ["T1 7 min", "T2 2 min"]
  tab.click("Drop Steak frites, table 1 seat 1")
  expect ticket(tab, 1)
    == ["Mains out 7:16", "Steak frites↻ 7:04", "Salmon 7:08", "Fish & chips 7:10"]
  expect tab.is_disabled("Drop Steak frites, table 1 seat 1")
  expect tab.texts(css(".tone-grill .caption")) == ["Dropped"]
  step(tab, 1)
  expect tab.texts(css(".station .caption")) == ["T1 9 min", "T2 1 min"]
}

test "plates cool while they wait for a remake, and come back if they go out cold" {
  tab = drop_first_steak()
  expect tab.is_visible("No plates are waiting.")
  step(tab, 5)
  expect tab.texts(css(".warmth-hot .degrees")) == ["74°", "74°"]
  expect style(tab, "Refire Salmon, table 1 seat 2", "--chill") == 0
  expect tab.texts(css(".reason")) == ["T1 rest in 8 min"]
  step(tab, 3)
  expect tab.texts(css(".warmth-lukewarm .degrees")) == ["60°", "60°"]
  step(tab, 4)
  expect tab.texts(css(".warmth-cold .degrees")) == ["47°", "47°"]
  expect style(tab, "Refire Salmon, table 1 seat 2", "--chill") == 1
  step(tab, 3)
  expect tab.texts(css("[aria-label='Table 1'] .stage-waiting > :first-child"))
    == ["Salmon↻", "Fish & chips↻"]
}

test "a waiting plate can be refired, or sent ahead" {
  tab = drop_first_steak()
  step(tab, 6)
  tab.click("Refire Fish & chips, table 1 seat 3")
  tab.click("Send table 1 now")
  expect ticket(tab, 1)
    == ["Mains out 7:21", "Steak frites↻ grill", "Salmon sent", "Fish & chips↻ 7:15", "5 min late"]
  expect tab.texts(css(".reason")) == ["T1 away!"] and not tab.is_visible("Send table 1 now")
  expect tab.is_disabled("Refire Salmon, table 1 seat 2")
}

test "a steak and its remake each take one portion, as they're started" {
  tab = open_kitchen()
  expect tab.texts(css(".dish-steak .step")) == ["grill 9", "fryer 3"]
  steaks = css(".dish-steak .count")
  expect tab.texts(steaks) == ["15 left 1 on order"]
  step(tab, 1)
  expect tab.texts(steaks) == ["14 left 0 on order"]
  tab.click("Drop Steak frites, table 1 seat 1")
  expect tab.texts(steaks) == ["14 left 1 on order"]
  step(tab, 1)
  expect tab.texts(steaks) == ["13 left 0 on order"]
}

test "selling out of steak changes the order that was waiting, and uses no portion" {
  tab = open_kitchen()
  tab.click("Steak frites sold out")
  expect ticket(tab, 1) == ["Mains out 7:09", "Burger↻ 7:02", "Salmon 7:01", "Fish & chips 7:03"]
  expect tab.texts(css(".off .count")) == ["15 left 0 on order"]
  tab.click("Steak frites sold out")
  step(tab, 5)
  expect tab.texts(css(".dish-steak:not(.off) .count")) == ["15 left 2 on order"]
}

test "the log has the newest first, and food that comes back is announced" {
  tab = drop_first_steak()
  expect tab.texts(css(".log li")) == [
    "7:08 Table 1's steak frites hit the floor.",
    "7:05 Table 3 ordered for 4.",
    "7:05 Table 2's starters are away.",
    "7:00 Table 2 ordered for 2.",
    "7:00 Table 1 ordered for 3.",
  ]
  step(tab, 14)
  expect tab.count(css(".toast")) == 0
  step(tab, 1)
  expect tab.has_text(
    css(".toast"),
    "Table 1 sent back cold salmon. Table 1 sent back cold fish & chips.",
  )
}

test "leaving stops the clock to ask, and the next evening starts afresh" {
  tab = open_kitchen(3)
  tab.set_frame_rate(4)
  tab.click("Resume")
  tab.click("More")
  tab.click("Leave")
  wait(10s)
  tab.press("escape")
  expect tab.texts(css(".clock")) == ["7:03"]
  walk_out(tab)
  tab.click("Work Half a grill")
  wait(10s)
  expect tab.texts(css("h1, .clock, .load"))
    == ["Half a grill", "7:00", "0 of 2", "0 of 3", "0 of 3"]
}

test "every screen fits a phone" {
  set_time_limit(120s)
  tab = open_tab("/")
  tab.resize(360, 740)
  expect not tab.overflows_horizontally(css("html"))
  for button in ["Work Friday rush", "More", "Skip to closing", "Let it run"] {
    tab.click(button)
    expect not tab.overflows_horizontally(css("html"))
  }
}

// Toasts are clipped to their list, so it's the list that's measured.
fn expect_toasts_hide_nothing(tab: BrowserTab) {
  wait(500ms)
  shown = tab.bounding_box(css(".toasts"))
  expect tab.count(css(".toast")) >= 3 and tab.is_visible(css(".toast:first-child"))
  expect shown.y >= 0.0 and shown.height >= 100.0 and shown.y + shown.height <= 768.0
  for box in tab.bounding_boxes(css(".ticket, button:not(.toast *), select, .log li")) {
    expect not shown.overlaps(box)
  }
}

// With no steak, most tables that order bring a toast.
test "on a small laptop, toasts hide no ticket, button or log line, however it's scrolled" {
  set_time_limit(120s)
  tab = open_kitchen()
  tab.resize(1366, 768)
  tab.click("Steak frites sold out")
  step(tab, 40)
  expect_toasts_hide_nothing(tab)
  tab.scroll_by(css(".log"), 0.0, 300.0)
  expect_toasts_hide_nothing(tab)
  for button in ["More", "Skip to closing"] { tab.click(button) }
  expect_toasts_hide_nothing(tab)
  tab.click("Let it run")
  expect_toasts_hide_nothing(tab)
  tab.click("Other evenings")
  expect_toasts_hide_nothing(tab)
}

test "a double click on the pass doesn't also bin the plate that slides under the pointer" {
  set_time_limit(120s)
  tab = drop_first_steak()
  step(tab, 6)

  // Asking about the layout moves this test to Chromium, where the second click lands by position.
  expect not tab.overflows_horizontally(css(".shelf"))
  tab.double_click("Refire Salmon, table 1 seat 2")
  expect ticket(tab, 1).has("Salmon↻ 7:15") and ticket(tab, 1).has("Fish & chips pass going cold")
}

// Table 4 are slow eaters, whose soup goes out at 7:17 and is cleared at 7:32.
test "mains can't be sent to a table that's still on its starters" {
  tab = open_kitchen(11)
  tab.click("Rush table 4")
  step(tab, 20)
  expect tab.texts(css(".reason")).has("T4 still on starters")
  expect not tab.is_visible("Send table 4 now")
  step(tab, 1)
  expect ticket(tab, 4).has("Starters cleared") and tab.is_visible("Send table 4 now")
}

// Table 1 takes off 15 for being five minutes late, and 5 for the split. Table 2 has no complaint.
test "the running score is the mean of the tables that have finished" {
  tab = drop_first_steak()
  step(tab, 5)
  tab.click("Send table 1 now")
  step(tab, 10)
  expect tab.texts(css(".progress > *")) == ["2 of 14 tables done", "Score 90"]
}

test "pressing things at random in the thick of a service breaks nothing" {
  set_time_limit(5m)
  tab = open_kitchen(30)
  tab.set_frame_rate(4)
  tab.run_random_steps(80)
}
