import test_tabs { BrowserTab, css, open_tab, wait }
import ./playing {
  better_call, calls, calls_and_worths, drop_first_steak, drop_steak_and_sell_out, heading,
  open_kitchen, play_friday, skip_to_closing, step, ticket, try_it, walk_out, whole_kitchen,
}

with test_tabs

fn score_and_comparison(tab: BrowserTab) -> List<Text> { tab.texts(css(".score b, .comparison")) }

fn pick(tab: BrowserTab, time: Str) {
  tab.type("Retake the evening from", time)
  tab.click("Try from there")
}

fn try_better_call_on_early_doors() -> BrowserTab {
  tab = open_kitchen(evening: :early)
  skip_to_closing(tab)
  expect score_and_comparison(tab) == ["84"]
  try_it(tab)
  tab
}

test "the better call opens a retake that outlasts reloads, and sets no best score" {
  tab = try_better_call_on_early_doors()
  tab.reload()
  wait(10s)
  expect heading(tab) == ["Early doors Retake", "7:20"] and tab.is_visible("Resume")
  expect tab.texts(css(".rushed .table-chip")) == ["T5"]
  skip_to_closing(tab)
  for _ in 0..2 {
    expect heading(tab) == ["Early doors Retake closed at 7:46"]
    expect score_and_comparison(tab) == ["95", "That's 11 points better than last time."]
    expect calls(tab) == ["7:20 Rushed table 5", "+11", "T5 +36 T6 +27"]
    expect tab.has_text(css(".advice"), "There's no better call.") and not tab.is_visible("Try it")
    tab.reload()
  }

  tab.click("Other evenings")
  expect tab.texts(css(".badge")) == ["Best 84"]
}

test "after a retake, the same guests or new ones make an ordinary service" {
  tab = try_better_call_on_early_doors()
  skip_to_closing(tab)
  tab.click("Same guests again")
  expect heading(tab) == ["Early doors", "7:00"]
  step(tab, 20)
  tab.click("Rush table 5")
  skip_to_closing(tab)
  expect score_and_comparison(tab) == ["95"]
  pick(tab, "7:00")
  skip_to_closing(tab)
  tab.click("New guests")
  expect heading(tab) == ["Early doors", "7:00"]
  walk_out(tab)
  expect tab.texts(css(".badge")) == ["Best 95"]
}

test "a retake can be retaken, and is compared with the service that it came from" {
  set_time_limit(120s)
  tab = play_friday()
  try_it(tab)
  skip_to_closing(tab)
  expect score_and_comparison(tab) == ["72", "That's 11 points better than last time."]
  expect calls_and_worths(tab) == ["7:10 Rushed table 3", "+5"]
  expect better_call(tab) == ["Rush table 14 at 7:52, for a score of 80."]
  try_it(tab)
  skip_to_closing(tab)
  expect score_and_comparison(tab) == ["80", "That's 8 points better than last time."]
  expect calls_and_worths(tab) == ["7:10 Rushed table 3", "+5", "7:52 Rushed table 14", "+8"]
}

test "trying a call again opens partway through its minute's calls" {
  set_time_limit(120s)
  tab = drop_steak_and_sell_out()
  tab.click("Try again: 7:03 Sold out of burger")
  expect heading(tab) == ["Friday rush Retake", "7:03"] and ticket(tab, 1).has("Mains out 7:16")
  expect tab.texts(css(".dish-steak .count b, .dish-burger button")) == ["14 left", "Sell out"]
  skip_to_closing(tab)
  expect score_and_comparison(tab) == ["67", "That's 13 points better than last time."]
}

test "a minute opens before its calls, as trying its first call again does" {
  set_time_limit(120s)
  tab = drop_steak_and_sell_out()
  if each(false, true) {
    pick(tab, "7:03")
  } else {
    tab.click("Try again: 7:03 Dropped table 1's steak frites")
  }

  expect heading(tab) == ["Friday rush Retake", "7:03"]
  expect ticket(tab, 1)[..2] == ["Mains out 7:13", "Steak frites grill"]
}

test "any minute before closing can be picked, and keeps the calls of earlier ones" {
  set_time_limit(120s)
  tab = drop_steak_and_sell_out()
  expect tab.count(css("#retake-minute option")) == 84
  pick(tab, "7:04")
  skip_to_closing(tab)
  expect score_and_comparison(tab) == ["54", "That's the same as last time."]
    and tab.count(css(".call")) == 2
  pick(tab, "8:23")
  expect heading(tab) == ["Friday rush Retake", "8:23"]
}

test "a retake has her earlier fires just as they stood" {
  set_time_limit(120s)
  tab = open_kitchen(3)
  for button in ["Drop Steak frites", "Fire Steak frites"] { tab.click("{button}, table 1 seat 1") }

  tab.click("Fire Fish & chips, table 1 seat 3")
  noted = whole_kitchen(tab)
  tab.click("Fire Salmon, table 1 seat 2")
  skip_to_closing(tab)
  tab.click("Try again: 7:03 Fired table 1's salmon")
  expect noted.size == 3 and whole_kitchen(tab) == noted
}

test "a retake may do worse" {
  tab = open_kitchen(28, evening: :early)
  for _ in 0..2 { tab.click("Rush table 6") }
  skip_to_closing(tab)
  tab.click("Try again: 7:28 Called off table 6's rush")
  skip_to_closing(tab)
  expect score_and_comparison(tab) == ["81", "That's 3 points worse than last time."]
}

test "a retake with new guests shows just what the service did, without waiting for the report" {
  tab = open_kitchen(evening: :early)
  skip_to_closing(tab)
  tab.click("New guests")
  step(tab, 10)
  noted = whole_kitchen(tab)
  skip_to_closing(tab)
  expect tab.is_visible("Still looking for a better call…")
  pick(tab, "7:10")
  expect noted.size == 3 and whole_kitchen(tab) == noted
  expect tab.count(css(".toast")) == 0
}

test "a retake of a running service is paused, and its toasts are gone" {
  set_time_limit(120s)
  tab = drop_first_steak()
  step(tab, 22)
  tab.set_frame_rate(4)
  tab.click("Resume")
  while not tab.is_visible("Other evenings") { step(tab, 1) }
  expect tab.count(css(".toast")) >= 2
  pick(tab, "7:31")
  expect tab.count(css(".toast")) == 0 and tab.is_focused("Resume")
  wait(10s)
  expect heading(tab) == ["Friday rush Retake", "7:31"]
}

test "a report that's left while it's looking puts nothing on the next" {
  tab = open_kitchen(28, evening: :early)
  tab.click("Rush table 6")
  skip_to_closing(tab)
  if each(false, true) { wait(15ms) }
  expect tab.is_visible("Still looking for a better call…")
  pick(tab, "7:20")
  tab.click("Rush table 5")
  skip_to_closing(tab)
  always(
    () => not tab.is_visible("Try it") and tab.texts(css(".worth")).all(it => it == "+11"),
    () => wait(1s),
  )
  expect tab.texts(css(".worth")) == ["+11"]
}

test "a service that was kept before there were retakes reopens as an ordinary one" {
  tab = open_tab("/")
  tab.store(
    :local,
    "service",
    `{"evening":"early","seed":7,"entries":["tick",{"call":{"rush":1}}]}`,
  )
  tab.reload()
  expect heading(tab) == ["Early doors", "7:01"]
  skip_to_closing(tab)
  tab.click("Other evenings")
  expect tab.texts(css(".badge")) == ["Best 84"]
}

fn tab_to(tab: BrowserTab, target: Str) {
  for _ in 0..20 {
    if not tab.is_focused(target) { tab.press("tab") }
  }

  expect tab.is_focused(target)
}

test "each way to retake works by keyboard" {
  set_time_limit(120s)
  tab = open_kitchen(28, evening: :early)
  tab.click("Rush table 6")
  skip_to_closing(tab)
  wait(1s)
  (button, time) =
    each(("Try it", "7:20"), ("Try again: 7:28 Rushed table 6", "7:28"), ("Try from there", "7:02"))
  if button == "Try from there" {
    tab_to(tab, "Retake the evening from")
    for _ in 0..2 { tab.press("down") }
  }

  tab_to(tab, button)
  tab.press("enter")
  expect heading(tab) == ["Early doors Retake", time] and tab.is_focused("Resume")
}
