import test_tabs { css }
import ../playing { open_kitchen, step, ticket }

with test_tabs

test "a steak and its remake each take one portion, as they're started" {
  tab = open_kitchen()
  expect tab.texts(css(".dish-steak .step")) == ["grill 9", "fryer 3"]
  steaks = css(".dish-steak .count")
  expect tab.texts(steaks) == ["15 left 1 on order"]
  step(tab, 1)
  expect tab.texts(steaks) == ["14 left 0 on order"]
  tab.click("Drop Steak frites, table 1 seat 1")
  expect tab.texts(steaks) == ["14 left 1 on order"]
  step(tab, 1)
  expect tab.texts(steaks) == ["13 left 0 on order"]
}

test "selling out of steak changes the order that was waiting, and uses no portion" {
  tab = open_kitchen()
  tab.click("Steak frites sold out")
  expect ticket(tab, 1) == ["Mains out 7:09", "Burger↻ 7:02", "Salmon 7:01", "Fish & chips 7:03"]
  expect tab.texts(css(".off .count")) == ["15 left 0 on order"]
  tab.click("Steak frites sold out")
  step(tab, 5)
  expect tab.texts(css(".dish-steak:not(.off) .count")) == ["15 left 2 on order"]
}
