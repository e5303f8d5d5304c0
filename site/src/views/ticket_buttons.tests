// Rush, Hold and Fire, in that order: what each button and its tip say, and what a press does.
import random
import test_tabs { BrowserTab, css, wait }
import ../playing {
  better_call, calls, calls_and_worths, drop_table_threes_steak, fire_the_risotto, log_lines,
  marked_lines, open_kitchen, portions, reopen, rush_past_a_steak, rush_warnings, score_and_heading,
  skip_to_closing, step, ticket, tip_of,
}
import ../rules/evening { Evening }
import ../rules/plate { Seat }
import ../rules/samples { random_call }
import ../rules/sitting { Sitting }

with test_tabs

test "a rush saves what its button promised, and can be called off" {
  tab = open_kitchen(24)
  expect ticket(tab, 5).has("Mains out 7:42") and ticket(tab, 5).has("3 min late, grill full")
  expect tab.texts("Rush table 5") == ["Rush −6 min"]
  tab.click("Rush table 5")
  expect ticket(tab, 5)
    == ["Starters eating", "Mains out 7:36", "Burger 7:29", "Burger 7:29", "Burger 7:29"]
  tab.click("Rush table 7")
  expect tab.texts("Rush table 7") == ["Rushed"] and tab.count(css(".ticket.rushed")) == 1
  tab.click("Rush table 7")
  expect ticket(tab, 5).has("Mains out 7:42") and tab.count(css(".ticket.rushed")) == 0
}

test "a rush's tip gives what it saves, and what it costs the others" {
  tab = open_kitchen(31)
  mains = css(".course:last-child h3 :last-child")
  expect tip_of(tab, "Rush table 9")
    == "Finishes 13 min sooner, and costs other tables 36 min in all"
  expect tab.texts(mains)
    == ["out 7:39", "out 7:46", "out 7:35", "out 7:43", "out 7:53", "out 8:02"]
  tab.click("Rush table 9")

  // Three tables lose twelve minutes each.
  expect tab.texts(mains)
    == ["out 7:39", "out 7:58", "out 7:35", "out 7:55", "out 8:05", "out 7:49"]
}

// Table 6's mains gain two minutes, but only after its starters have been made late.
test "a rush's tip counts starters that it would put back" {
  tab = open_kitchen(22, evening: :early)
  tip = tip_of(tab, "Rush table 5")
  courses = css("[aria-label='Table 6'] h3")
  expect tab.texts(courses) == ["Starters out 7:30", "Mains out 7:50"]
  tab.click("Rush table 5")
  expect tab.texts(courses) == ["Starters out 7:32", "Mains out 7:48"]
  expect tip == "Finishes 2 min sooner, and costs other tables 2 min in all"
}

test "a rush warns of the plate that it would spoil" {
  tab = open_kitchen(28, evening: :early)
  expect tab.texts("Rush table 6") == ["Rush −8 min spoils 1"]
  expect rush_warnings(tab, 6) == "Spoils table 5's steak frites."
  expect tab.texts("Rush table 5") == ["Rush"] and rush_warnings(tab, 5) is none
}

test "rushing a plate's own table saves it, and so does calling the other rush off" {
  tab = rush_past_a_steak()
  expect rush_warnings(tab, 5) == "Saves table 5's steak frites."
  expect tip_of(tab, "Rush table 6")
    == "Press again to call off the rush. Saves table 5's steak frites."
  expect tab.texts("Rush table 6") == ["Rushed"]
  tab.click("Rush table {each(5, 6)}")
  expect marked_lines(tab).is_empty()
}

test "no rush offers to save a plate once it's too late" {
  tab = rush_past_a_steak()
  step(tab, 4)
  expect marked_lines(tab).size == 1
  expect not tip_of(tab, "Rush table 5").contains("Saves")
    and not tip_of(tab, "Rush table 6").contains("Saves")
}

// The steak is ready at 7:31.
test "a rush spoils a plate that it would keep waiting just seven minutes" {
  tab = open_kitchen(19, evening: :short_grill)
  expect rush_warnings(tab, 5) == "Spoils table 3's steak frites."
  tab.click("Rush table 5")
  expect ticket(tab, 3).has("Mains out 7:38")
  expect marked_lines(tab) == ["Steak frites grill going cold"]
}

test "a rush names each plate that it would spoil, in ticket order" {
  tab = open_kitchen(30)
  expect tab.texts("Rush table 9") == ["Rush −14 min spoils 2"]
  expect rush_warnings(tab, 9) == "Spoils table 4's steak frites and table 4's risotto."
}

test "calling a rush off can spoil a plate too" {
  tab = open_kitchen(19, evening: :short_grill)
  tab.click("Rush table 4")
  step(tab, 4)
  expect tab.texts("Rush table 4") == ["Rushed spoils 1"]
  expect tip_of(tab, "Rush table 4")
    == "Press again to call off the rush. Spoils table 4's risotto."
}

test "a rush names starters too, and each plate of the same dish" {
  tab = drop_table_threes_steak()
  expect tab.texts("Rush table 4") == ["Rush −4 min spoils 5"]
  expect rush_warnings(tab, 4)
    == "Spoils table 3's salmon, table 3's steak frites, table 3's salmon, "
      + "table 5's onion soup and table 5's onion soup."
  tab.click("Rush table 4")
  expect tab.texts(css("li:has(.mark) > :first-child"))
    == ["Salmon", "Steak frites", "Salmon", "Onion soup", "Onion soup"]
}

test "a rush's tip gives what's spoiled before what's saved" {
  burger = Plate { id: 0, seat: Seat { table: 2, number: 0 }, dish: :burger }
  soup = Plate { id: 1, seat: Seat { table: 7, number: 0 }, dish: :soup }
  expect rush_tip(RushEffect { saved: 0, cost: 0, spoiled: [soup], rescued: [burger] }, true)
    == "Press again to call off the rush. Spoils table 7's onion soup. Saves table 2's burger."
}

// Table 2's prawns are out at 7:05, and take twelve minutes to eat.
test "a hold allows three more minutes for starters, and is offered until every main has started" {
  tab = open_kitchen()
  expect ticket(tab, 2).has("Mains out 7:17")
  tab.click("Hold table 2")
  step(tab, 13)
  expect ticket(tab, 2)
    == ["Starters eating", "Mains out 7:20", "Fish & chips 7:14", "Burger grill"]
  step(tab, 1)
  expect not tab.is_visible("Hold table 2")
}

test "a hold's tip says where the mains will go, and so does the tip for lifting it" {
  tab = open_kitchen(22, evening: :early)
  expect tip_of(tab, "Hold table 5")
    == "Allow 3 more minutes for starters. The mains move from 7:40 to 7:52."
  tab.click("Hold table 5")
  expect ticket(tab, 5).has("Mains out 7:52")
  step(tab, 1)
  expect tip_of(tab, "Hold table 5")
    == "Press again to lift the hold. The mains move from 7:52 to 7:40."
  step(tab, 1)
  expect tip_of(tab, "Hold table 5") == "Press again to lift the hold. The mains stay at 7:40."
}

test "a hold may put the mains back three minutes, leave them, or bring them forward" {
  (evening, minute, table, words) = each(
    (Evening.early, 0, 2, "The mains move from 7:16 to 7:19."),
    (Evening.early, 16, 5, "The mains stay at 7:38."),
    (Evening.friday, 46, 12, "The mains move from 8:17 to 8:14."),
  )
  tab = open_kitchen(minute, evening: evening)
  expect tip_of(tab, "Hold table {table}").ends_with(words)
}

// Opens the page on new guests, who have had random calls up to this minute.
fn open_at_random(evening: Evening, seed: u16, minute: Int) -> BrowserTab {
  var played = Sitting(evening, seed), rng = random.new(seed)
  for _ in 0..minute {
    _ = played.play(:tick)
    while rng.chance(0.3) {
      _ = played.play(:call(random_call(edit rng, played.service)))
    }
  }

  reopen(played)
}

fn mains_out(tab: BrowserTab, table: Int) -> Text {
  ticket(tab, table).filter_map(line => line.strip_prefix("Mains out ")).first()
    else panic("the ticket has no time for its mains")
}

test "whatever has been called, each Hold button does to its ticket what its tip says" (
  evening: Evening,
  seed: u16,
) {
  set_time_limit(120s)
  tab = open_at_random(evening, seed, Int(seed) % (evening.tables * evening.gap))
  for table in 1..=evening.tables {
    button = "Hold table {table}"
    if not tab.is_visible(button) { continue }

    // The second press undoes the first.
    for _ in 0..2 {
      (tip, before) = (tip_of(tab, button), mains_out(tab, table))
      tab.click(button)
      after = mains_out(tab, table)
      opening = if tab.texts(button) == ["Held"] {
        "Allow 3 more minutes for starters"
      } else {
        "Press again to lift the hold"
      }

      change = if after == before { "stay at {before}" } else { "move from {before} to {after}" }
      expect tip == "{opening}. The mains {change}."
    }
  }
}

const risotto = "Fire Risotto, table 5 seat 1"

test "a fired dish is on at once, and is still so after a reload" {
  tab = open_kitchen(17, evening: :early)
  expect tab.texts(risotto) == ["7:28"] and portions(tab, "risotto") == ["7 left 2 on order"]
  expect tab.attribute(risotto, "aria-description") == "Planned for 7:28"
  expect tip_of(tab, risotto) == "Fire it now"
  expect ticket(tab, 5).has("Mains out 7:38") and ticket(tab, 4).has("Mains out 7:30")
  toasts = tab.texts(css(".toast"))
  tab.click(risotto)
  expect tab.texts(css(".toast")) == toasts
  for _ in 0..2 {
    expect tab.texts(css(".clock")) == ["7:17"] and not tab.is_visible(risotto)
    expect ticket(tab, 5).has("Risotto stove") and tab.is_visible("Drop Risotto, table 5 seat 1")
    expect portions(tab, "risotto") == ["6 left 1 on order"]
    expect ticket(tab, 5).has("Mains out 7:33") and ticket(tab, 4).has("Mains out 7:32")
    expect tab.texts(css(".log li:first-child:not(.bad)")) == ["7:17 Table 5's risotto was fired."]
    tab.reload()
  }
}

test "a dish can be fired while the clock runs, and then dropped" {
  tab = open_kitchen()
  tab.set_frame_rate(4)
  tab.click("Start")
  wait(9s)
  tab.click("Fire Salmon, table 1 seat 2")
  expect tab.is_visible("Pause") and tab.count(css("[aria-label='T1 Salmon, 7:02 to 7:06']")) == 1
  tab.click("Drop Salmon, table 1 seat 2")
  expect ticket(tab, 1).has("Salmon↻ 7:05")
}

// Table 5's prawns move to the stove at 7:19, beside two risottos.
test "a dish with no room says why, and pressing it does nothing" {
  tab = fire_the_risotto()
  blocked = "Fire Risotto, table 4 seat 2"
  expect tab.attribute(blocked, "aria-disabled") == "true" and tab.texts(blocked) == ["7:22"]
  (shown, kept) = (tab.texts(css(".kitchen")), tab.stored(:local, "service"))
  tab.focus(blocked)
  tab.press("enter")
  expect tab.texts(css(".kitchen")) == shown and tab.stored(:local, "service") == kept
  expect tip_of(tab, blocked) == "No room to fire it: the stove will be full at 7:19"
  step(tab, 2)
  expect tip_of(tab, blocked) == "No room to fire it: the stove is full"
  step(tab, 2)
  tab.click(blocked)
  expect ticket(tab, 4).has("Risotto stove")
}

test "a remake is fired by keyboard, and the focus stays in its ticket without firing more" {
  set_time_limit(120s)
  tab = open_kitchen(3)
  tab.click("Drop Steak frites, table 1 seat 1")
  expect portions(tab, "steak") == ["14 left 1 on order"] and ticket(tab, 1).has("Mains out 7:16")
  tab.press_in("More", "tab")
  expect tab.is_focused("Fire Steak frites, table 1 seat 1")
  key = each("enter", "space")
  for _ in 0..2 {
    tab.press(key)
    expect portions(tab, "steak") == ["13 left 0 on order"]
    expect ticket(tab, 1)
      == ["Mains out 7:15", "Steak frites↻ grill", "Salmon 7:07", "Fish & chips 7:09"]
    expect tab.texts(css("[aria-label='Table 1'] :focus")) == ["Steak frites↻ grill"]
    expect tab.texts(css(".bar:not(.dimmed) b")).all(it => it == "T1")
  }

  tab.press("tab")
  expect tab.is_focused("Fire Salmon, table 1 seat 2")
}

test "selling out spares a dish that was fired in the same minute" {
  tab = fire_the_risotto()
  tab.click("Risotto sold out")
  expect ticket(tab, 5).has("Risotto stove")
  expect tab.texts(css(".log li:first-child"))
    == ["7:17 Table 4 had to swap risotto for steak frites."]
  expect tab.is_visible("Fire Steak frites, table 4 seat 2")
  skip_to_closing(tab)
  expect score_and_heading(tab) == ["87", "Early doors closed at 7:42"]
}

test "a dish that's fired too early is marked, goes out cold and comes back" {
  tab = open_kitchen(evening: :early)
  tab.click("Fire Fish & chips, table 1 seat 3")
  expect ticket(tab, 1)
    == ["Mains out 7:13", "Steak frites 7:01", "Salmon 7:05", "Fish & chips fryer going cold"]
  step(tab, 5)
  expect ticket(tab, 1).has("Fish & chips fryer going cold")
  step(tab, 1)
  expect ticket(tab, 1).has("Fish & chips pass going cold")
  step(tab, 7)
  expect log_lines(tab).has("7:13 Table 1's mains are away.")
  step(tab, 2)
  expect log_lines(tab).has("7:15 Table 1 sent back cold fish & chips.")
  skip_to_closing(tab)
  expect score_and_heading(tab)[0] == "90"
  expect tab.texts(css("tbody tr:first-child td:last-child")) == ["67"]
}

fn rush_past_a_salmon() -> BrowserTab {
  tab = open_kitchen(30)
  tab.click("Rush table 9")
  expect ticket(tab, 4).has("Mains out 7:43") and tab.count(css(".mark")) == 2
  tab
}

test "a fire saves the plates that a rush would spoil, and the rush stays in force" {
  set_time_limit(120s)
  tab = rush_past_a_salmon()
  tab.click("Fire Salmon, table 4 seat 2")
  expect ticket(tab, 4)[1..5]
    == ["Mains out 7:38", "Steak frites grill", "Salmon↻ grill", "Risotto stove"]
  expect tab.texts(css(".rushed .table-chip")) == ["T9"] and ticket(tab, 9).has("Mains out 7:48")
  skip_to_closing(tab)
  expect score_and_heading(tab)[0] == "61"
  expect calls_and_worths(tab)
    == ["7:30 Rushed table 9", "−16", "7:30 Fired table 4's salmon", "+10"]
}

test "of two salmon only the one that's pressed is fired, and a better call can follow it" {
  set_time_limit(120s)
  tab = open_kitchen(28, evening: :short_grill)
  expect ticket(tab, 5).has("Mains out 7:51") and ticket(tab, 4).has("Mains out 7:41")
  tab.click("Fire Salmon, table 5 seat 2")
  expect ticket(tab, 5).has("Mains out 7:40") and ticket(tab, 4).has("Mains out 7:50")
  expect tab.is_visible("Drop Salmon, table 5 seat 2") and ticket(tab, 5).has("Salmon 7:32")
  skip_to_closing(tab)
  expect score_and_heading(tab) == ["65", "Half a grill closed at 8:18"]
  expect calls(tab) == ["7:28 Fired table 5's salmon", "+6", "T4 −27 T5 +33 T8 +3 T10 +57"]
  expect better_call(tab) == ["Rush table 9 at 7:42, for a score of 71."]
}

// The marks above the salmon go, so the ticket's lines move under the pointer.
test "a double click fires one dish once, and makes no other call" {
  set_time_limit(120s)
  tab = rush_past_a_salmon()

  // Asking about the layout moves this test to Chromium, where the second click lands by position.
  expect not tab.overflows_horizontally(css(".ticket"))
  tab.double_click("Fire Salmon, table 4 seat 2")
  expect portions(tab, "salmon") == ["6 left 3 on order"]
  expect tab.count(css("[aria-label='Table 4'] :focus")) == 1
  skip_to_closing(tab)
  expect tab.texts(css(".call")) == ["7:30 Rushed table 9", "7:30 Fired table 4's salmon"]
}

test "a line with a Fire button is no taller than one without" {
  set_time_limit(120s)
  tab = open_kitchen(1)
  (width, height) = each((1366, 768), (360, 740))
  tab.resize(width, height)
  tab.set_reduced_motion(true)
  plain = tab.bounding_box(css("[aria-label='Table 1'] .stage-cooking"))
  lines = tab.bounding_boxes(css(".ticket li:has(.fire)"))
  expect lines.size == 4 and lines.all(line => line.height == plain.height)
  expect not tab.overflows_horizontally(css(".ticket :is(.courses, li, .fire)"))
}
