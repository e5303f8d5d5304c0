// Firing a dish from its ticket, and what the kitchen and the report then show.
import test_tabs { BrowserTab, css, wait }
import ./playing {
  better_call, calls, calls_and_worths, open_kitchen, skip_to_closing, step, ticket, tip_of,
  whole_kitchen,
}

with test_tabs

const risotto = "Fire Risotto, table 5 seat 1"

fn count_of(tab: BrowserTab, dish: Str) -> List<Text> { tab.texts(css(".dish-{dish} .count")) }

test "a fired dish is on at once, and is still so after a reload" {
  tab = open_kitchen(17, evening: :early)
  expect tab.texts(risotto) == ["7:28"] and count_of(tab, "risotto") == ["7 left 2 on order"]
  expect tab.attribute(risotto, "aria-description") == "Planned for 7:28"
  expect tip_of(tab, risotto) == "Fire it now"
  expect ticket(tab, 5).has("Mains out 7:38") and ticket(tab, 4).has("Mains out 7:30")
  toasts = tab.texts(css(".toast"))
  tab.click(risotto)
  expect tab.texts(css(".toast")) == toasts
  for _ in 0..2 {
    expect tab.texts(css(".clock")) == ["7:17"] and not tab.is_visible(risotto)
    expect ticket(tab, 5).has("Risotto stove") and tab.is_visible("Drop Risotto, table 5 seat 1")
    expect count_of(tab, "risotto") == ["6 left 1 on order"]
    expect ticket(tab, 5).has("Mains out 7:33") and ticket(tab, 4).has("Mains out 7:32")
    expect tab.texts(css(".log li:first-child:not(.bad)")) == ["7:17 Table 5's risotto was fired."]
    tab.reload()
  }
}

test "a dish can be fired while the clock runs, and then dropped" {
  tab = open_kitchen()
  tab.set_frame_rate(4)
  tab.click("Start")
  wait(9s)
  tab.click("Fire Salmon, table 1 seat 2")
  expect tab.is_visible("Pause") and tab.count(css("[aria-label='T1 Salmon, 7:02 to 7:06']")) == 1
  tab.click("Drop Salmon, table 1 seat 2")
  expect ticket(tab, 1).has("Salmon↻ 7:05")
}

fn fire_the_risotto() -> BrowserTab {
  tab = open_kitchen(17, evening: :early)
  tab.click(risotto)
  tab
}

// Table 5's prawns move to the stove at 7:19, beside two risottos.
test "a dish with no room says why, and pressing it does nothing" {
  tab = fire_the_risotto()
  blocked = "Fire Risotto, table 4 seat 2"
  expect tab.attribute(blocked, "aria-disabled") == "true" and tab.texts(blocked) == ["7:22"]
  (shown, kept) = (tab.texts(css(".kitchen")), tab.stored(:local, "service"))
  tab.focus(blocked)
  tab.press("enter")
  expect tab.texts(css(".kitchen")) == shown and tab.stored(:local, "service") == kept
  expect tip_of(tab, blocked) == "No room to fire it: the stove will be full at 7:19"
  step(tab, 2)
  expect tip_of(tab, blocked) == "No room to fire it: the stove is full"
  step(tab, 2)
  tab.click(blocked)
  expect ticket(tab, 4).has("Risotto stove")
}

test "a remake is fired by keyboard, and the focus stays in its ticket without firing more" {
  set_time_limit(120s)
  tab = open_kitchen(3)
  tab.click("Drop Steak frites, table 1 seat 1")
  expect count_of(tab, "steak") == ["14 left 1 on order"] and ticket(tab, 1).has("Mains out 7:16")
  tab.press_in("More", "tab")
  expect tab.is_focused("Fire Steak frites, table 1 seat 1")
  key = each("enter", "space")
  for _ in 0..2 {
    tab.press(key)
    expect count_of(tab, "steak") == ["13 left 0 on order"]
    expect ticket(tab, 1)
      == ["Mains out 7:15", "Steak frites↻ grill", "Salmon 7:07", "Fish & chips 7:09"]
    expect tab.texts(css("[aria-label='Table 1'] :focus")) == ["Steak frites↻ grill"]
    expect tab.texts(css(".bar:not(.dimmed) b")).all(it => it == "T1")
  }

  tab.press("tab")
  expect tab.is_focused("Fire Salmon, table 1 seat 2")
}

fn score_and_heading(tab: BrowserTab) -> List<Text> { tab.texts(css(".score b, h1")) }

test "the report lists a fire with its worth, and trying again opens just before it" {
  set_time_limit(120s)
  tab = fire_the_risotto()
  skip_to_closing(tab)
  expect score_and_heading(tab) == ["97", "Early doors closed at 7:44"]
  expect calls(tab) == ["7:17 Fired table 5's risotto", "+13", "T5 +30 T6 +45"]
  expect tab.has_text(css(".advice"), "There's no better call.")
  tab.click("Try again: 7:17 Fired table 5's risotto")
  expect tab.texts(css(".clock")) == ["7:17"] and tab.texts(risotto) == ["7:28"]
  expect count_of(tab, "risotto") == ["7 left 2 on order"]
  skip_to_closing(tab)

  // Firing the risotto would score more, but that's never advised.
  expect score_and_heading(tab)[0] == "84"
  expect better_call(tab) == ["Rush table 5 at 7:20, for a score of 95."]
}

test "selling out spares a dish that was fired in the same minute" {
  tab = fire_the_risotto()
  tab.click("Risotto sold out")
  expect ticket(tab, 5).has("Risotto stove")
  expect tab.texts(css(".log li:first-child"))
    == ["7:17 Table 4 had to swap risotto for steak frites."]
  expect tab.is_visible("Fire Steak frites, table 4 seat 2")
  skip_to_closing(tab)
  expect score_and_heading(tab) == ["87", "Early doors closed at 7:42"]
}

test "a dish that's fired too early is marked, goes out cold and comes back" {
  tab = open_kitchen(evening: :early)
  tab.click("Fire Fish & chips, table 1 seat 3")
  expect ticket(tab, 1)
    == ["Mains out 7:13", "Steak frites 7:01", "Salmon 7:05", "Fish & chips fryer going cold"]
  step(tab, 5)
  expect ticket(tab, 1).has("Fish & chips fryer going cold")
  step(tab, 1)
  expect ticket(tab, 1).has("Fish & chips pass going cold")
  step(tab, 7)
  expect tab.texts(css(".log li")).has("7:13 Table 1's mains are away.")
  step(tab, 2)
  expect tab.texts(css(".log li")).has("7:15 Table 1 sent back cold fish & chips.")
  skip_to_closing(tab)
  expect score_and_heading(tab)[0] == "90"
  expect tab.texts(css("tbody tr:first-child td:last-child")) == ["67"]
}

fn rush_past_a_salmon() -> BrowserTab {
  tab = open_kitchen(30)
  tab.click("Rush table 9")
  expect ticket(tab, 4).has("Mains out 7:43") and tab.count(css(".mark")) == 2
  tab
}

test "a fire saves the plates that a rush would spoil, and the rush stays in force" {
  set_time_limit(120s)
  tab = rush_past_a_salmon()
  tab.click("Fire Salmon, table 4 seat 2")
  expect ticket(tab, 4)[1..5]
    == ["Mains out 7:38", "Steak frites grill", "Salmon↻ grill", "Risotto stove"]
  expect tab.texts(css(".rushed .table-chip")) == ["T9"] and ticket(tab, 9).has("Mains out 7:48")
  skip_to_closing(tab)
  expect score_and_heading(tab)[0] == "61"
  expect calls_and_worths(tab)
    == ["7:30 Rushed table 9", "−16", "7:30 Fired table 4's salmon", "+10"]
}

test "of two salmon only the one that's pressed is fired, and a better call can follow it" {
  set_time_limit(120s)
  tab = open_kitchen(28, evening: :short_grill)
  expect ticket(tab, 5).has("Mains out 7:51") and ticket(tab, 4).has("Mains out 7:41")
  tab.click("Fire Salmon, table 5 seat 2")
  expect ticket(tab, 5).has("Mains out 7:40") and ticket(tab, 4).has("Mains out 7:50")
  expect tab.is_visible("Drop Salmon, table 5 seat 2") and ticket(tab, 5).has("Salmon 7:32")
  skip_to_closing(tab)
  expect score_and_heading(tab) == ["65", "Half a grill closed at 8:18"]
  expect calls(tab) == ["7:28 Fired table 5's salmon", "+6", "T4 −27 T5 +33 T8 +3 T10 +57"]
  expect better_call(tab) == ["Rush table 9 at 7:42, for a score of 71."]
}

test "a retake has her earlier fires just as they stood" {
  set_time_limit(120s)
  tab = open_kitchen(3)
  for button in ["Drop Steak frites", "Fire Steak frites"] { tab.click("{button}, table 1 seat 1") }

  tab.click("Fire Fish & chips, table 1 seat 3")
  noted = whole_kitchen(tab)
  tab.click("Fire Salmon, table 1 seat 2")
  skip_to_closing(tab)
  tab.click("Try again: 7:03 Fired table 1's salmon")
  expect noted.size == 3 and whole_kitchen(tab) == noted
}

// The marks above the salmon go, so the ticket's lines move under the pointer.
test "a double click fires one dish once, and makes no other call" {
  set_time_limit(120s)
  tab = rush_past_a_salmon()

  // Asking about the layout moves this test to Chromium, where the second click lands by position.
  expect not tab.overflows_horizontally(css(".ticket"))
  tab.double_click("Fire Salmon, table 4 seat 2")
  expect count_of(tab, "salmon") == ["6 left 3 on order"]
  expect tab.count(css("[aria-label='Table 4'] :focus")) == 1
  skip_to_closing(tab)
  expect tab.texts(css(".call")) == ["7:30 Rushed table 9", "7:30 Fired table 4's salmon"]
}

test "a line with a Fire button is no taller than one without" {
  set_time_limit(120s)
  tab = open_kitchen(1)
  (width, height) = each((1366, 768), (360, 740))
  tab.resize(width, height)
  tab.set_reduced_motion(true)
  plain = tab.bounding_box(css("[aria-label='Table 1'] .stage-cooking"))
  lines = tab.bounding_boxes(css(".ticket li:has(.fire)"))
  expect lines.size == 4 and lines.all(line => line.height == plain.height)
  expect not tab.overflows_horizontally(css(".ticket :is(.courses, li, .fire)"))
}

test "the help explains firing" {
  tab = open_kitchen()
  tab.press("?")
  expect tab.texts(css(".help dt")).has("Fire")
  for words in ["planned time", "Enter", "replanned", "go cold", "needs room"] {
    expect tab.has_text(css(".help .calls"), words)
  }
}
