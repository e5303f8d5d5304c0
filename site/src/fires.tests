// Firing a dish from its ticket, and what the kitchen then shows.
import test_tabs { BrowserTab, css, wait }
import ./playing { open_kitchen, step, ticket }

with test_tabs

const risotto = "Fire Risotto, table 5 seat 1"

fn count_of(tab: BrowserTab, dish: Str) -> List<Text> { tab.texts(css(".dish-{dish} .count")) }

test "a fired dish is on at once, and is still so after a reload" {
  tab = open_kitchen(17, evening: :early)
  expect tab.texts(risotto) == ["7:28"] and count_of(tab, "risotto") == ["7 left 2 on order"]
  expect tab.attribute(risotto, "aria-description") == "Planned for 7:28"
  expect tab.attribute(risotto, "data-tip") == "Fire it now"
  expect ticket(tab, 5).has("Mains out 7:38") and ticket(tab, 4).has("Mains out 7:30")
  toasts = tab.texts(css(".toast"))
  tab.click(risotto)
  expect tab.texts(css(".toast")) == toasts
  for _ in 0..2 {
    expect tab.texts(css(".clock")) == ["7:17"] and not tab.is_visible(risotto)
    expect ticket(tab, 5).has("Risotto stove") and tab.is_visible("Drop Risotto, table 5 seat 1")
    expect count_of(tab, "risotto") == ["6 left 1 on order"]
    expect ticket(tab, 5).has("Mains out 7:33") and ticket(tab, 4).has("Mains out 7:32")
    expect tab.texts(css(".log li:first-child:not(.bad)")) == ["7:17 Table 5's risotto was fired."]
    tab.reload()
  }
}

test "a dish can be fired while the clock runs, and then dropped" {
  tab = open_kitchen()
  tab.set_frame_rate(4)
  tab.click("Start")
  wait(9s)
  tab.click("Fire Salmon, table 1 seat 2")
  expect tab.is_visible("Pause") and tab.count(css("[aria-label='T1 Salmon, 7:02 to 7:06']")) == 1
  tab.click("Drop Salmon, table 1 seat 2")
  expect ticket(tab, 1).has("Salmon↻ 7:05")
}

// Table 5's prawns move to the stove at 7:19, beside two risottos.
test "a dish with no room says why, and pressing it does nothing" {
  tab = open_kitchen(17, evening: :early)
  tab.click(risotto)
  blocked = "Fire Risotto, table 4 seat 2"
  expect tab.attribute(blocked, "aria-disabled") == "true" and tab.texts(blocked) == ["7:22"]
  (shown, kept) = (tab.texts(css(".kitchen")), tab.stored(:local, "service"))
  tab.focus(blocked)
  tab.press("enter")
  expect tab.texts(css(".kitchen")) == shown and tab.stored(:local, "service") == kept
  expect tab.attribute(blocked, "data-tip") == "No room to fire it: the stove will be full at 7:19"
  step(tab, 2)
  expect tab.attribute(blocked, "data-tip") == "No room to fire it: the stove is full"
  step(tab, 2)
  tab.click(blocked)
  expect ticket(tab, 4).has("Risotto stove")
}

test "a remake is fired by keyboard, and the focus stays in its ticket without firing more" {
  set_time_limit(120s)
  tab = open_kitchen(3)
  tab.click("Drop Steak frites, table 1 seat 1")
  expect count_of(tab, "steak") == ["14 left 1 on order"] and ticket(tab, 1).has("Mains out 7:16")
  tab.press_in("More", "tab")
  expect tab.is_focused("Fire Steak frites, table 1 seat 1")
  key = each("enter", "space")
  for _ in 0..2 {
    tab.press(key)
    expect count_of(tab, "steak") == ["13 left 0 on order"]
    expect ticket(tab, 1)
      == ["Mains out 7:15", "Steak frites↻ grill", "Salmon 7:07", "Fish & chips 7:09"]
    expect tab.texts(css("[aria-label='Table 1'] :focus")) == ["Steak frites↻ grill"]
    expect tab.texts(css(".bar:not(.dimmed) b")).all(it => it == "T1")
  }

  tab.press("tab")
  expect tab.is_focused("Fire Salmon, table 1 seat 2")
}
