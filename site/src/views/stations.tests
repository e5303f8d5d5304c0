import test_tabs { css }
import ../playing { open_kitchen, step, ticket }

with test_tabs

// At 7:03 the steak has been on since 7:01, and table 2's prawns have moved to the stove.
test "each station shows what it's cooking, and a dropped steak is started again" {
  tab = open_kitchen(3)
  expect tab.texts(css(".load")) == ["1 of 4", "0 of 3", "1 of 3"]
  expect tab.texts(css(".station .caption")) == ["T1 7 min", "T2 2 min"]
  tab.click("Drop Steak frites, table 1 seat 1")
  expect ticket(tab, 1)
    == ["Mains out 7:16", "Steak frites↻ 7:04", "Salmon 7:08", "Fish & chips 7:10"]
  expect tab.is_disabled("Drop Steak frites, table 1 seat 1")
  expect tab.texts(css(".tone-grill .caption")) == ["Dropped"]
  step(tab, 1)
  expect tab.texts(css(".station .caption")) == ["T1 9 min", "T2 1 min"]
}
