import test_tabs { BrowserTab, css }
import ../playing { cells, open_kitchen, sell_out, skip_to_closing }
import ../rules/menu { Dish }

with test_tabs

// Table 10's soup was due at 7:51, and still hasn't been started at 7:55.
test "a table that was never served is still shown what kept it waiting" {
  tab = open_kitchen(55, evening: :short_grill)
  sell_out(tab, Dish.all)
  skip_to_closing(tab)
  expect cells(tab, 2).last() == "Grill 4 min" and cells(tab, 4).last() == "–"
}

fn sell_out_and_skip(minute: Int, dishes: [Dish]) -> BrowserTab {
  tab = open_kitchen(minute, evening: :early)
  sell_out(tab, dishes)
  skip_to_closing(tab)
  tab
}

test "a table that got only its starters isn't on time" {
  tab = sell_out_and_skip(13, [:steak, :burger, :salmon, :risotto, :fish])
  expect cells(tab, 2)
    == ["On time", "On time", "Fryer 1 min"] + List<Text>.filled(3, "Not all served")
  expect tab.texts(css(".punctual")) == ["On time", "On time"]
  expect tab.texts(css(".score b, dd"))[..2] == ["31", "2 of 6"]
}

test "a table that got no starters isn't on time, and if it's late still says why" {
  tab = sell_out_and_skip(0, [:soup, :calamari, :prawns])
  expect cells(tab, 2) == ["On time"] + List<Text>.filled(4, "Not all served") + ["Stove 3 min"]
  expect tab.texts(css(".punctual")) == ["On time"]
  expect tab.texts(css(".score b, dd"))[..2] == ["30", "1 of 6"]
}

test "the tables sort by score, and then the other way" {
  tab = open_kitchen(evening: :early)
  skip_to_closing(tab)
  by_score = css("th button", text: "Score")
  tab.click(by_score)
  expect tab.texts(css("td .table-chip")) == ["T6", "T5", "T2", "T3", "T1", "T4"]
  tab.click(by_score)
  expect tab.texts(css("td .table-chip")) == ["T1", "T4", "T3", "T2", "T5", "T6"]
}
