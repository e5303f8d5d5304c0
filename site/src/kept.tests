import test_tabs { BrowserTab, css, open_tab, wait }
import ./playing {
  drop_first_steak, heading, open_kitchen, score, sell_out, skip_to_closing, step, ticket, walk_out,
}
import ./rules/menu { Dish }

with test_tabs

const first_screen: List<Text> = ["Kitchen Pass on Friday"]

fn expect_reload_changes_nothing(tab: BrowserTab) {
  before = tab.texts(css(".kitchen, .report"))
  tab.reload()
  expect before.size == 1 and tab.texts(css(".kitchen, .report")) == before
}

test "a service outlasts reloads, and so does its report, until she goes to other evenings" {
  tab = open_kitchen(3)
  tab.click("Drop Steak frites, table 1 seat 1")
  tab.click("Burger sold out")
  expect_reload_changes_nothing(tab)
  step(tab, 2)
  expect_reload_changes_nothing(tab)
  expect heading(tab) == ["Friday rush", "7:05"] and tab.is_visible("Resume")
  expect ticket(tab, 1).has("Mains out 7:16")
  expect tab.texts(css(".dish-steak .count b, .dish-burger button")) == ["13 left", "Put back"]
  skip_to_closing(tab)
  expect tab.texts(css(".score, h1")) == ["54 of 100", "Friday rush closed at 8:24"]
  expect_reload_changes_nothing(tab)
  tab.click("Other evenings")
  tab.reload()
  expect heading(tab) == first_screen
}

test "a running service is paused when she comes back, with none of its old toasts" {
  tab = drop_first_steak()
  step(tab, 14)
  tab.set_frame_rate(4)
  tab.click("Resume")
  wait(5s)
  expect tab.count(css(".toast")) == 1
  tab.close()
  later = open_tab("/")
  expect later.count(css(".toast")) == 0
  wait(10s)
  expect heading(later) == ["Friday rush", "7:23"] and later.is_focused("Resume")
}

test "a hold, a rush and plates sent ahead are all still in force after a reload" {
  tab = drop_first_steak()
  for button in ["Hold table 3", "Rush table 1"] {
    tab.click(button)
    expect_reload_changes_nothing(tab)
  }

  step(tab, 5)
  tab.click("Send table 1 now")
  expect_reload_changes_nothing(tab)
  expect tab.texts("Hold table 3") == ["Held"] and tab.has_text("Rush table 1", "Rushed")
  expect ticket(tab, 1).has("Salmon sent")
}

// The later rush wins, and a steak is swapped only if it's dropped while they're sold out.
test "calls of one minute keep their order" {
  tab = open_kitchen(3)
  for button in ["Rush table 1", "Rush table 2"] { tab.click(button) }
  for button in [
    "Steak frites sold out",
    "Drop Steak frites, table 1 seat 1",
    "Steak frites sold out",
  ] {
    tab.click(button)
  }

  expect_reload_changes_nothing(tab)
  expect tab.texts(css(".rushed .table-chip")) == ["T2"] and tab.count(css(".off")) == 0
  expect not ticket(tab, 1).any(line => line.contains("Steak"))
}

test "new guests are kept, and still set no best score" {
  tab = open_kitchen(evening: :early)
  sell_out(tab, Dish.all)
  skip_to_closing(tab)
  tab.click("New guests")
  expect_reload_changes_nothing(tab)
  step(tab, 10)
  expect_reload_changes_nothing(tab)
  skip_to_closing(tab)
  expect_reload_changes_nothing(tab)
  expect score(tab) != ["0"]
  tab.click("Other evenings")
  expect tab.texts(css(".badge")) == ["Best 0"]
}

test "walking out forgets the service" {
  tab = open_kitchen(2)
  if each(false, true) { tab.reload() }
  walk_out(tab)
  tab.reload()
  expect heading(tab) == first_screen
}

test "a damaged service opens the first screen, with the best scores" {
  tab = open_kitchen(evening: :early)
  skip_to_closing(tab)
  tab.click("Same guests again")
  tab.click("Rush table 1")
  text = tab.stored(:local, storage_key) else panic("nothing was kept")
  tab.store(:local, storage_key, each(text.replace("]", ""), text.replace(`"rush":1`, `"rush":99`)))
  tab.reload()
  expect heading(tab) == first_screen and tab.texts(css(".badge")) == ["Best 84"]
  tab.click("Work Half a grill")
  expect_reload_changes_nothing(tab)
}

test "two tabs each go on with their own service, and the one changed last is kept" {
  other = open_tab("/")
  tab = open_kitchen()
  other.click("Work Early doors")
  for it in [tab, other] {
    it.set_frame_rate(4)
    it.click("Start")
  }

  wait(9s)
  for it in [tab, other] { it.click("Pause") }
  step(tab, 1)
  expect heading(tab) == ["Friday rush", "7:03"] and heading(other) == ["Early doors", "7:02"]
  expect heading(open_tab("/")) == heading(tab)
  other.click("Rush table 1")
  expect heading(open_tab("/")) == heading(other)
  walk_out(tab)
  expect_reload_changes_nothing(other)
}

test "with full storage she's told once and plays on, and no older copy reopens" {
  tab = open_kitchen(1)
  tab.set_storage_full(true)
  step(tab, 2)
  tab.click("Drop Steak frites, table 1 seat 1")
  expect ticket(tab, 1).has("Mains out 7:16")
  expect tab.count(css(".toast")) == 1 and tab.has_text(css(".toast"), "can't keep the service")
  expect heading(open_tab("/")) == first_screen
  tab.set_storage_full(false)
  step(tab, 1)
  expect_reload_changes_nothing(tab)
}
