import test_tabs { BoundingBox, BrowserTab, css }
import ../playing {
  drop_table_threes_steak, heading, log_lines, marked_lines, open_kitchen, rush_past_a_steak,
  sell_out, skip_to_closing, step, ticket,
}
import ../rules/evening { Evening }
import ../rules/menu { Dish, Station }

with test_tabs

test "the first ticket is timed backward from its steak" {
  tab = open_kitchen()
  expect ticket(tab, 1)
    == ["Mains out 7:13", "Steak frites 7:01", "Salmon 7:05", "Fish & chips 7:07"]
}

test "each ticket shows the station that the planner found in its way" {
  tab = open_kitchen()
  var service = Evening.friday.open(Evening.friday.seed), seen = Set<Station>()
  for _ in 0..50 {
    for it in service.tickets {
      named = service.plan.forecasts
        .filter(forecast => forecast.table == it.table)
        .filter_map(forecast => forecast.delayed_by())
      lines = tab.texts(css("[aria-label='Table {it.table}'] .trouble"))
      expect lines.flat_map(line => Station.all.filter(station => line.contains(station.name)))
        == named
      for station in named { seen.add(station) }
    }

    step(tab, 1)
    service.tick()
  }

  expect seen.size == Station.all.size
}

// Reads the time that ends a line of a ticket, such as "Burger 7:26", as minutes since midnight.
fn minute_in(line: Str) -> Int? {
  (hour, minute) = (try line.cut_last(' ').1).cut(':')
  (try hour.to_int()) * 60 + try (try minute).to_int()
}

test "on Half a grill, tables 3 and 5 never show a main that's planned to go cold" {
  table = each(3, 5)
  tab = open_kitchen(evening: :short_grill)
  while ticket(tab, table).is_empty() { step(tab, 1) }
  lines = css("[aria-label='Table {table}'] .course:last-child :is(h3, li)")
  expect tab.texts(lines).all(line => minute_in(line) is not none)
  loop {
    shown = tab.texts(lines)
    times = shown.filter_map(line => minute_in(line))

    // A plate that has started shows its station in place of a time.
    if times.size < shown.size { break }
    for i in 1..shown.size {
      dish = Dish.all.first_where(it => shown[i].starts_with(it.label)) else panic("not a dish")
      expect times[0] - (times[i] + dish.minutes) < 7
    }

    step(tab, 1)
  }
}

test "with everything sold out, the briefing gives way to a clear rail, and nothing is late" {
  tab = open_kitchen(evening: :early)
  sell_out(tab, Dish.all)
  expect log_lines(tab)[0] == "7:00 Table 1 got nothing in place of risotto."
  briefing = "The cooks follow the plan. You make the calls."
  lull = "The rail is clear. More tables are on their way."
  step(tab, 2)
  expect tab.is_visible(briefing) and not tab.is_visible(lull)
  step(tab, 1)
  expect tab.is_visible(lull) and not tab.is_visible(briefing)
  skip_to_closing(tab)
  expect heading(tab) == ["Early doors closed at 7:23"]
    and tab.is_visible("No course went out late.")
}

test "a plate reads going cold beside its place, then cold, until it leaves" {
  tab = rush_past_a_steak()
  expect ticket(tab, 5).has("Mains out 7:52")
    and ticket(tab, 5).has("Steak frites grill going cold")
  expect marked_lines(tab) == ["Steak frites grill going cold"]
  step(tab, 18)
  expect marked_lines(tab) == ["Steak frites pass going cold"]
  step(tab, 1)
  expect marked_lines(tab) == ["Steak frites pass cold"]
  step(tab, 5)
  expect marked_lines(tab).is_empty()
}

test "sending a plate ahead takes its mark away" {
  tab = rush_past_a_steak()
  step(tab, 12)
  expect marked_lines(tab) == ["Steak frites pass going cold"]
  tab.click("Send table 5 now")
  expect marked_lines(tab).is_empty() and ticket(tab, 5).has("Steak frites sent")
}

fn is_inside(inner: BoundingBox, outer: BoundingBox) -> Bool {
  outer.x <= inner.x
    and inner.x + inner.width <= outer.x + outer.width
    and outer.y <= inner.y
    and inner.y + inner.height <= outer.y + outer.height
}

fn expect_readable(tab: BrowserTab, words: Str, within: Str) {
  tab.resize(1366, 768)
  tab.set_reduced_motion(true)
  expect not tab.overflows_horizontally(css(".ticket, .ticket :is(.courses, li, .mark, button)"))
  for box in tab.bounding_boxes(css(words)) {
    for frame in [within, ".ticket", ".rail"] {
      expect tab.bounding_boxes(css(frame)).any(it => is_inside(box, it))
    }
  }
}

test "on a small laptop, a rush's warning and the marks that it leaves can be read in full" {
  set_time_limit(120s)
  tab = drop_table_threes_steak()
  expect_readable(tab, ".spoils", ".rush")
  tab.click("Rush table 4")
  expect_readable(tab, ".mark", ".courses")
}

test "on a small laptop, a ticket of seven plates has room for its marks" {
  set_time_limit(120s)
  tab = open_kitchen(39, evening: :short_grill)
  tab.click("Drop Garlic prawns, table 9 seat 2")
  expect marked_lines(tab) == List.filled(2, "Calamari fryer going cold")
  expect_readable(tab, ".mark, .ticket li, .trouble", ".courses")
}
