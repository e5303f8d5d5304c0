import test_tabs { css, open_tab }
import ../playing { better_call, cells, open_kitchen, sell_out, skip_to_closing, ticket }
import ../rules/menu { Dish }

with test_tabs

// These were worked out by hand from the evening's start times. Table 2's burgers wait five minutes
// for a dropped risotto. Table 3's starters are due at 7:15 and leave at 7:16. The mains of tables
// 5 and 6, which are both in a hurry, are due at 7:36 and 7:45, and leave at 7:40 and 7:50.
test "the report says which station held up each table" {
  tab = open_kitchen(52, evening: :early)
  expect tab.texts(css("h1")) == ["Early doors closed at 7:52"]
  expect cells(tab, 2)
    == ["On time", "On time", "Fryer 1 min", "On time", "Stove 4 min", "Stove 5 min"]
  expect cells(tab, 3)
    == ["None", "2 lukewarm plates", "1 minute late", "None", "4 minutes late", "5 minutes late"]
  expect cells(tab, 4) == ["74°", "53°", "74°", "74°", "74°", "74°"]
  expect cells(tab, 5) == ["100", "88", "97", "100", "64", "55"]
  expect tab.texts(css(".score, dd")) == ["84 of 100", "3 of 6", "23 of 25", "1"]
  expect tab.texts(css(".causes p")) == ["Stove 9 min", "Fryer 1 min"]
  expect tab.attribute(css("tr:nth-child(5) .meter .tone-stove"), "style")?.contains("80%") == true
  expect tab.is_visible("Left alone, the kitchen would have scored the same.")
  expect tab.attribute(css(".causes .tone-fryer i"), "style")?.contains("0.11") == true
  tab.click(css("th:nth-child(2) button"))
  expect tab.texts(css("td .table-chip")) == ["T1", "T2", "T4", "T3", "T5", "T6"]
}

// Table 1 loses three dishes, and every other table at least two.
test "an evening with everything sold out still has a report" {
  tab = open_kitchen(evening: :early)
  sell_out(tab, Dish.all)
  skip_to_closing(tab)
  expect cells(tab, 2) == List.filled(6, "Never served")
  expect tab.texts(css(".score, dd")) == ["0 of 100", "0 of 6", "0 of 0", "0"]
  expect tab.has_text(css(".verdict"), "would have scored 84. Your calls cost 84 points.")
}

test "the same guests can be served again, or new ones" {
  tab = open_kitchen(evening: :early)
  first_time = ticket(tab, 2)
  tab.click("Burger sold out")
  skip_to_closing(tab)
  tab.click("Same guests again")
  expect ticket(tab, 2) == first_time
  skip_to_closing(tab)
  tab.click("New guests")
  expect ticket(tab, 2) != first_time and tab.is_visible("Start")
}

test "on a small laptop, 30 calls leave the better call and the tables in view" {
  set_time_limit(120s)
  tab = open_tab("/")
  tab.resize(1366, 768)
  tab.click("Work Friday rush")
  for _ in 0..30 { tab.click("Hold table 2") }
  skip_to_closing(tab)
  expect not better_call(tab).is_empty() and tab.count(css(".worth")) == 30
  for target in [css(".advice"), "Try from there", css("tbody tr:nth-child(10)")] {
    box = tab.bounding_box(target)
    expect box.y >= 0.0 and box.y + box.height <= 768.0
  }

  expect not tab.overflows_horizontally(css("html, .reviews, .calls"))
  tab.resize(360, 740)
  expect not tab.overflows_horizontally(css("html"))
}
