import test_tabs { css }
import ./playing { open_kitchen, sell_out, skip_to_closing }
import ./rules/menu { Dish }

with test_tabs

test "an evening's best score outlasts a worse try and a reload" {
  tab = open_kitchen(evening: :early)
  skip_to_closing(tab)
  tab.click("Same guests again")
  sell_out(tab, Dish.all)
  skip_to_closing(tab)
  tab.click("Other evenings")
  tab.reload()
  expect tab.texts(css(".badge")) == ["Best 84"]
}

test "a score with new guests isn't a record" {
  tab = open_kitchen(evening: :early)
  sell_out(tab, Dish.all)
  skip_to_closing(tab)
  tab.click("New guests")
  skip_to_closing(tab)
  tab.click("Other evenings")
  expect tab.texts(css(".badge")) == ["Best 0"]
}
