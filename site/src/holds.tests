// What a Hold button's tip says, and what pressing it does.
import random
import test_tabs { BrowserTab, css, open_blank_tab, role, wait }
import ./playing { open_kitchen, step, ticket, tip_of }
import ./rules/evening { Evening }
import ./rules/samples { random_call }
import ./rules/sitting { Sitting }

with test_tabs

test "a hold's tip says where the mains will go, and so does the tip for lifting it" {
  tab = open_kitchen(22, evening: :early)
  expect tip_of(tab, "Hold table 5")
    == "Allow 3 more minutes for starters. The mains move from 7:40 to 7:52."
  tab.click("Hold table 5")
  expect ticket(tab, 5).has("Mains out 7:52")
  step(tab, 1)
  expect tip_of(tab, "Hold table 5")
    == "Press again to lift the hold. The mains move from 7:52 to 7:40."
  step(tab, 1)
  expect tip_of(tab, "Hold table 5") == "Press again to lift the hold. The mains stay at 7:40."
}

test "a hold may put the mains back three minutes, leave them, or bring them forward" {
  (evening, minute, table, words) = each(
    (Evening.early, 0, 2, "The mains move from 7:16 to 7:19."),
    (Evening.early, 16, 5, "The mains stay at 7:38."),
    (Evening.friday, 46, 12, "The mains move from 8:17 to 8:14."),
  )
  tab = open_kitchen(minute, evening: evening)
  expect tip_of(tab, "Hold table {table}").ends_with(words)
}

test "a hold's open tip closes once the clock has made it untrue, and no sooner" {
  set_time_limit(120s)
  tab = open_kitchen(22, evening: :early)
  tab.click("Hold table 5")
  tab.set_frame_rate(4)
  tab.click("Resume")
  if each(true, false) { tab.hover("Hold table 5") } else { tab.press_in("Rush table 5", "tab") }
  wait(6s)
  expect tab.texts(css(".clock")) == ["7:23"]
  expect tab.texts(role(:tooltip))
    == ["Press again to lift the hold. The mains move from 7:52 to 7:40."]
  wait(4s)
  expect tab.texts(css(".clock")) == ["7:24"] and tab.texts(role(:tooltip)).is_empty()
}

fn reopen(played: Sitting) -> BrowserTab {
  tab = open_blank_tab()
  tab.store(:local, "service", played.to_text())
  tab.visit("/")
  tab
}

// With these guests, table 3's tip at 7:13 has the very words that table 4's had at 7:12.
test "a tip that has become untrue closes, even if it's true of the button that has the focus" {
  tab = reopen(Sitting(:early, 8))
  step(tab, 12)
  tab.set_frame_rate(4)
  tab.click("Resume")
  tab.focus("Hold table 3")
  tab.hover("Hold table 4")
  wait(2s)
  words = tip_of(tab, "Hold table 4")
  expect tab.texts(role(:tooltip)) == [words]
  wait(3s)
  expect tip_of(tab, "Hold table 3") == words and tip_of(tab, "Hold table 4") != words
  expect tab.texts(role(:tooltip)).is_empty()
}

// Opens the page on new guests, who have had random calls up to this minute.
fn open_at_random(evening: Evening, seed: u16, minute: Int) -> BrowserTab {
  var played = Sitting(evening, seed), rng = random.new(seed)
  for _ in 0..minute {
    _ = played.play(:tick)
    while rng.chance(0.3) {
      _ = played.play(:call(random_call(edit rng, played.service)))
    }
  }

  reopen(played)
}

fn mains_out(tab: BrowserTab, table: Int) -> Text {
  ticket(tab, table).filter_map(line => line.strip_prefix("Mains out ")).first()
    else panic("the ticket has no time for its mains")
}

test "whatever has been called, each Hold button does to its ticket what its tip says" (
  evening: Evening,
  seed: u16,
) {
  set_time_limit(120s)
  tab = open_at_random(evening, seed, Int(seed) % (evening.tables * evening.gap))
  for table in 1..=evening.tables {
    button = "Hold table {table}"
    if not tab.is_visible(button) { continue }

    // The second press undoes the first.
    for _ in 0..2 {
      (tip, before) = (tip_of(tab, button), mains_out(tab, table))
      tab.click(button)
      after = mains_out(tab, table)
      opening = if tab.texts(button) == ["Held"] {
        "Allow 3 more minutes for starters"
      } else {
        "Press again to lift the hold"
      }

      change = if after == before { "stay at {before}" } else { "move from {before} to {after}" }
      expect tip == "{opening}. The mains {change}."
    }
  }
}
