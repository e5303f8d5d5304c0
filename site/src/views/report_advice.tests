import test_tabs { css, wait }
import ../playing {
  better_call, calls, heading, open_kitchen, play_friday, report_row, score, skip_to_closing, step,
  try_it,
}
import ../rules/evening { Evening }
import ../rules/service { Call }

with test_tabs

test "the tables can be read and sorted while the report is still looking for a better call" {
  tab = open_kitchen(evening: :early)
  skip_to_closing(tab)
  tab.click(css("th:nth-child(2) button"))
  expect tab.is_visible("Still looking for a better call…")
    and tab.count(css("td .table-chip")) == 6
  expect better_call(tab) == ["Rush table 5 at 7:20, for a score of 95."]
  expect tab.has_text(css(".advice"), "leaves out any later ones")
  expect not tab.is_visible("Still looking for a better call…")
}

test "a better call may come before all of hers" {
  set_time_limit(120s)
  expect better_call(play_friday()) == ["Rush table 3 at 7:10, for a score of 72."]
}

test "a better call may be to press a button that she had pressed" {
  tab = open_kitchen(20, evening: :early)
  for button in ["Hold table 4", "Rush table 5"] { tab.click(button) }
  skip_to_closing(tab)
  expect calls(tab)
    == ["7:20 Held table 4", "+9", "T4 −12 T5 +36 T6 +27", "7:20 Rushed table 5", "0"]
  expect better_call(tab) == ["Lift table 4's hold at 7:20, for a score of 95."]
}

test "a better call may be to send plates ahead" {
  tab = open_kitchen(evening: :early)
  tab.click("Fire Fish & chips, table 1 seat 3")
  skip_to_closing(tab)
  expect score(tab) == ["90"]
  expect better_call(tab) == ["Send table 1's mains ahead at 7:06, for a score of 94."]
  try_it(tab)
  skip_to_closing(tab)
  expect score(tab) == ["94"]
  expect report_row(tab, 1) == ["On time", "1 split course", "74°", "95"]
}

test "a better call may be to hold the table that she has just rushed" {
  set_time_limit(120s)
  tab = open_kitchen(36, evening: :short_grill)
  tab.click("Rush table 9")
  skip_to_closing(tab)
  expect score(tab) == ["67"]
  expect better_call(tab) == ["Hold table 9 at 7:36, for a score of 72."]
  try_it(tab)
  expect heading(tab) == ["Half a grill Retake", "7:36"]
  expect tab.texts(css("[aria-label='Table 9'] [aria-pressed=true] > :first-child"))
    == ["Rushed", "Held"]
  skip_to_closing(tab)
  expect score(tab) == ["72"]
}

test "if no press would have done better, the report says so" {
  tab = open_kitchen(20, evening: :early)
  tab.click("Rush table 5")
  skip_to_closing(tab)
  expect better_call(tab) == [] and tab.has_text(css(".advice"), "There's no better call.")
}

// Rushing table 3 in place of the drop would score 97, but so would doing nothing.
test "with no better call, the report doesn't deny that a press worth 0 would have beaten her" {
  tab = open_kitchen(17, evening: :early)
  tab.click("Fire Risotto, table 5 seat 1")
  step(tab, 8)
  tab.click("Drop Garlic prawns, table 6 seat 1")
  skip_to_closing(tab)
  expect better_call(tab) == [] and tab.texts(css(".score b, .worth")) == ["96", "+13", "−1"]
  expect not tab.is_visible("Try it")
  expect tab.texts(css(".advice p")) == [
    "There's no better call. With your later calls left out, no one Rush, Hold or Send would have "
      + "both won points and beaten your score.",
  ]
  tab.click("Try again: 7:25 Dropped table 6's garlic prawns")
  tab.click("Rush table 3")
  skip_to_closing(tab)
  wait(1s)
  expect tab.texts(css(".score b, .worth")) == ["97", "+13", "0"]
}

fn button_for(call: Call, rushed: Int) -> Text {
  match call {
    :rush(table) => "Rush table {table else rushed}"
    :hold(table, _) => "Hold table {table}"
    :send_now(table, _) => "Send table {table} now"
    else => "no such button"
  }
}

test "the presses that are weighed are the buttons that the kitchen offers" {
  set_time_limit(120s)
  tab = open_kitchen()
  var service = Evening.friday.open(Evening.friday.seed), seen = Set<Text>()
  for minute in 0..50 {
    if minute == 11 {
      tab.click("Rush table 4")
      service.answer(:rush(4))
    }

    buttons = advice.presses(service).map(call => button_for(call, 4))
    expect buttons.all(button => tab.is_visible(button))
    expect tab.count(css(".ticket footer button, .pass p button")) == buttons.size
    for button in buttons { seen.add(button[..4]) }
    step(tab, 1)
    service.tick()
  }

  expect seen.size == 3
}
