import test_tabs { css }
import ../playing {
  cells, log_lines, open_kitchen, portions, score, skip_to_closing, step, ticket, tip_of,
}

with test_tabs

test "a steak and its remake each take one portion, as they're started" {
  tab = open_kitchen()
  expect tab.texts(css(".dish-steak .step")) == ["grill 9", "fryer 3"]
  expect portions(tab, "steak") == ["15 left 1 on order"]
  step(tab, 1)
  expect portions(tab, "steak") == ["14 left 0 on order"]
  tab.click("Drop Steak frites, table 1 seat 1")
  expect portions(tab, "steak") == ["14 left 1 on order"]
  step(tab, 1)
  expect portions(tab, "steak") == ["13 left 0 on order"]
}

test "selling out of steak changes the order that was waiting, and uses no portion" {
  tab = open_kitchen()
  tab.click("Steak frites sold out")
  expect ticket(tab, 1) == ["Mains out 7:09", "Burger↻ 7:02", "Salmon 7:01", "Fish & chips 7:03"]
  expect tab.texts(css(".off .count")) == ["15 left 0 on order"]
  tab.click("Steak frites sold out")
  step(tab, 5)
  expect tab.texts(css(".dish-steak:not(.off) .count")) == ["15 left 2 on order"]
}

test "Sell out's tip counts the guests who would have to choose again" {
  tab = open_kitchen()
  steak = "Steak frites sold out"
  expect tip_of(tab, steak) == "Take it off the menu. 1 guest will have to choose again"
  expect tip_of(tab, "Risotto sold out") == "Take it off the menu"
  step(tab, 5)
  expect tip_of(tab, steak) == "Take it off the menu. 2 guests will have to choose again"
  expect tab.texts(steak) == ["Sell out"]
  tab.click(steak)
  expect tab.texts(steak) == ["Put back"] and tip_of(tab, steak) == "Offer it again"
}

// Early doors has six steaks.
test "once a dish's last portion has been dropped it's gone, and its guests choose again" {
  tab = open_kitchen(evening: :early)
  for _ in 0..6 {
    step(tab, 1)
    tab.click("Drop Steak frites, table 1 seat 1")
  }

  expect portions(tab, "steak") == ["0 left 0 on order"]
  expect tab.texts("Steak frites sold out") == ["Gone"] and tab.is_disabled("Steak frites sold out")
  expect log_lines(tab)[0] == "7:06 Table 1 had to swap steak frites for risotto."
  step(tab, 1)
  expect log_lines(tab)[0] == "7:07 Table 3 wanted steak frites, and took risotto."
  skip_to_closing(tab)
  expect score(tab) == ["74"]
    and tab.texts(css(".summary dl > :last-child > *")) == ["Portions wasted", "7"]
  expect cells(tab, 3)[0] == "1 minute late, 1 changed order" and cells(tab, 5)[0] == "87"
  expect cells(tab, 3)[2] == "4 minutes late, 1 second choice" and cells(tab, 5)[2] == "83"
}
