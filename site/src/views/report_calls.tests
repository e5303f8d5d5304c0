import test_tabs { css }
import ../playing {
  better_call, calls, calls_and_worths, drop_first_steak, drop_steak_and_sell_out, fire_the_risotto,
  open_kitchen, play_friday, portions, score, score_and_heading, skip_to_closing, step,
}

with test_tabs

test "with no calls the report says so, whatever the cooks dropped" {
  tab = open_kitchen(evening: :early)
  skip_to_closing(tab)
  expect tab.is_visible("You made no calls.") and calls(tab) == []
}

// A cook also drops table 4's salmon at 7:30.
test "each call is listed at once, and then gets its worth and the tables that it changed" {
  tab = play_friday()
  looking = "Still looking for their worth…"
  expect score(tab) == ["61"] and tab.is_visible(looking)
  expect tab.texts(css(".call, .worth"))
    == ["7:30 Rushed table 9", "7:36 Sent table 4's mains ahead"]
  expect calls(tab) == [
    "7:30 Rushed table 9",
    "−16",
    "T4 −75 T5 −37 T7 −85 T8 −60 T9 +52 T10 −15 T11 −15 T12 +57 T13 −40 T14 −15",
    "7:36 Sent table 4's mains ahead",
    "+10",
    "T4 +70 T7 +52 T8 +18 T10 +9 T11 +9 T12 −27 T14 +18",
  ]
  expect not tab.is_visible(looking)
  expect tab.has_text(css(".verdict"), "would have scored 67. Your calls cost 6 points.")
}

test "calling off a rush is a call of its own" {
  tab = open_kitchen(28, evening: :early)
  for _ in 0..2 { tab.click("Rush table 6") }
  skip_to_closing(tab)
  expect calls(tab) == [
    "7:28 Rushed table 6",
    "−3",
    "T5 −64 T6 +45",
    "7:28 Called off table 6's rush",
    "+3",
    "T5 +64 T6 −45",
  ]
}

test "a drop and a sell-out in one minute are weighed in their order" {
  expect calls_and_worths(drop_steak_and_sell_out())
    == ["7:03 Dropped table 1's steak frites", "0", "7:03 Sold out of burger", "−13"]
}

// Table 1's salmon is ready at 7:13.
test "every other kind of call has its own words" {
  tab = drop_first_steak()
  step(tab, 5)
  for button in ["Refire Salmon, table 1 seat 2", "Rush table 1"] { tab.click(button) }
  for button in ["Hold table 3", "Risotto sold out", "Rush table 3"] {
    for _ in 0..2 { tab.click(button) }
  }

  skip_to_closing(tab)
  expect tab.texts(css(".call"))[1..] == [
    "7:13 Refired table 1's salmon",
    "7:13 Rushed table 1",
    "7:13 Held table 3",
    "7:13 Lifted table 3's hold",
    "7:13 Sold out of risotto",
    "7:13 Put risotto back",
    "7:13 Rushed table 3",
    "7:13 Called off table 3's rush",
  ]
}

test "the report lists a fire with its worth, and trying again opens just before it" {
  set_time_limit(120s)
  tab = fire_the_risotto()
  skip_to_closing(tab)
  expect score_and_heading(tab) == ["97", "Early doors closed at 7:44"]
  expect calls(tab) == ["7:17 Fired table 5's risotto", "+13", "T5 +30 T6 +45"]
  expect tab.has_text(css(".advice"), "There's no better call.")
  tab.click("Try again: 7:17 Fired table 5's risotto")
  expect tab.texts(css(".clock")) == ["7:17"]
    and tab.texts("Fire Risotto, table 5 seat 1") == ["7:28"]
  expect portions(tab, "risotto") == ["7 left 2 on order"]
  skip_to_closing(tab)

  // Firing the risotto would score more, but that's never advised.
  expect score_and_heading(tab)[0] == "84"
  expect better_call(tab) == ["Rush table 5 at 7:20, for a score of 95."]
}
