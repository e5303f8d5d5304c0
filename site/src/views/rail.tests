import test_tabs { BoundingBox, BrowserTab, css, role, wait }
import ../playing { open_kitchen, step, ticket, tip_of }

with test_tabs

fn marked_lines(tab: BrowserTab) -> List<Text> { tab.texts(css(".ticket li:has(.mark)")) }

// That leaves table 5's steak ready at 7:40, for mains that are out at 7:52.
fn rush_past_a_steak() -> BrowserTab {
  tab = open_kitchen(28, evening: :early)
  expect marked_lines(tab).is_empty()
  tab.click("Rush table 6")
  tab
}

test "a plate reads going cold beside its place, then cold, until it leaves" {
  tab = rush_past_a_steak()
  expect ticket(tab, 5).has("Mains out 7:52")
    and ticket(tab, 5).has("Steak frites grill going cold")
  expect marked_lines(tab) == ["Steak frites grill going cold"]
  step(tab, 18)
  expect marked_lines(tab) == ["Steak frites pass going cold"]
  step(tab, 1)
  expect marked_lines(tab) == ["Steak frites pass cold"]
  step(tab, 5)
  expect marked_lines(tab).is_empty()
}

test "sending a plate ahead takes its mark away" {
  tab = rush_past_a_steak()
  step(tab, 12)
  expect marked_lines(tab) == ["Steak frites pass going cold"]
  tab.click("Send table 5 now")
  expect marked_lines(tab).is_empty() and ticket(tab, 5).has("Steak frites sent")
}

// Returns what a Rush button's tip says after its first sentence.
fn warnings(tab: BrowserTab, table: Int) -> Text? {
  tip = tip_of(tab, "Rush table {table}")
  try tip.cut_text(". ").1
}

test "a rush warns of the plate that it would spoil" {
  tab = open_kitchen(28, evening: :early)
  expect tab.texts("Rush table 6") == ["Rush −8 min spoils 1"]
  expect warnings(tab, 6) == "Spoils table 5's steak frites."
  expect tab.texts("Rush table 5") == ["Rush"] and warnings(tab, 5) is none
}

test "rushing a plate's own table saves it, and so does calling the other rush off" {
  tab = rush_past_a_steak()
  expect warnings(tab, 5) == "Saves table 5's steak frites."
  expect tip_of(tab, "Rush table 6")
    == "Press again to call off the rush. Saves table 5's steak frites."
  expect tab.texts("Rush table 6") == ["Rushed"]
  tab.click("Rush table {each(5, 6)}")
  expect marked_lines(tab).is_empty()
}

test "no rush offers to save a plate once it's too late" {
  tab = rush_past_a_steak()
  step(tab, 4)
  expect marked_lines(tab).size == 1
  expect not tip_of(tab, "Rush table 5").contains("Saves")
    and not tip_of(tab, "Rush table 6").contains("Saves")
}

// The steak is ready at 7:31.
test "a rush spoils a plate that it would keep waiting just seven minutes" {
  tab = open_kitchen(19, evening: :short_grill)
  expect warnings(tab, 5) == "Spoils table 3's steak frites."
  tab.click("Rush table 5")
  expect ticket(tab, 3).has("Mains out 7:38")
  expect marked_lines(tab) == ["Steak frites grill going cold"]
}

test "a rush names each plate that it would spoil, in ticket order" {
  tab = open_kitchen(30)
  expect tab.texts("Rush table 9") == ["Rush −14 min spoils 2"]
  expect warnings(tab, 9) == "Spoils table 4's steak frites and table 4's risotto."
}

test "calling a rush off can spoil a plate too" {
  tab = open_kitchen(19, evening: :short_grill)
  tab.click("Rush table 4")
  step(tab, 4)
  expect tab.texts("Rush table 4") == ["Rushed spoils 1"]
  expect tip_of(tab, "Rush table 4")
    == "Press again to call off the rush. Spoils table 4's risotto."
}

fn drop_table_threes_steak() -> BrowserTab {
  tab = open_kitchen(18)
  tab.click("Drop Steak frites, table 3 seat 1")
  tab
}

test "a rush names starters too, and each plate of the same dish" {
  tab = drop_table_threes_steak()
  expect tab.texts("Rush table 4") == ["Rush −4 min spoils 5"]
  expect warnings(tab, 4)
    == "Spoils table 3's salmon, table 3's steak frites, table 3's salmon, "
      + "table 5's onion soup and table 5's onion soup."
  tab.click("Rush table 4")
  expect tab.texts(css("li:has(.mark) > :first-child"))
    == ["Salmon", "Steak frites", "Salmon", "Onion soup", "Onion soup"]
}

test "an open tip closes once the clock has made it untrue" {
  tab = open_kitchen(28, evening: :early)
  tab.set_frame_rate(4)
  tab.click("Resume")
  tab.hover("Rush table 6")
  wait(6s)
  expect tab.has_text(role(:tooltip), "Spoils") and tip_of(tab, "Rush table 6").contains("Spoils")
  wait(4s)
  expect warnings(tab, 6) is none and tab.texts(role(:tooltip)).is_empty()
}

fn is_inside(inner: BoundingBox, outer: BoundingBox) -> Bool {
  outer.x <= inner.x
    and inner.x + inner.width <= outer.x + outer.width
    and outer.y <= inner.y
    and inner.y + inner.height <= outer.y + outer.height
}

fn expect_readable(tab: BrowserTab, words: Str, within: Str) {
  tab.resize(1366, 768)
  tab.set_reduced_motion(true)
  expect not tab.overflows_horizontally(css(".ticket, .ticket :is(.courses, li, .mark, button)"))
  for box in tab.bounding_boxes(css(words)) {
    for frame in [within, ".ticket", ".rail"] {
      expect tab.bounding_boxes(css(frame)).any(it => is_inside(box, it))
    }
  }
}

test "on a small laptop, a rush's warning and the marks that it leaves can be read in full" {
  set_time_limit(120s)
  tab = drop_table_threes_steak()
  expect_readable(tab, ".spoils", ".rush")
  tab.click("Rush table 4")
  expect_readable(tab, ".mark", ".courses")
}

test "on a small laptop, a ticket of seven plates has room for its marks" {
  set_time_limit(120s)
  tab = open_kitchen(39, evening: :short_grill)
  tab.click("Drop Garlic prawns, table 9 seat 2")
  expect marked_lines(tab) == List.filled(2, "Calamari fryer going cold")
  expect_readable(tab, ".mark, .ticket li, .trouble", ".courses")
}
