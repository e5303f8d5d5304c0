// Where the keyboard's focus is on the screen.
import test_tabs { BoundingBox, BrowserTab, css, role, wait }
import ../playing { open_kitchen, skip_to_closing, step }

with test_tabs

// Scrolling goes by whole pixels, so this allows anything less than one.
fn is_inside_to_a_pixel(inner: BoundingBox, outer: BoundingBox) -> Bool {
  outer.x - 1.0 < inner.x
    and inner.x + inner.width < outer.x + outer.width + 1.0
    and outer.y - 1.0 < inner.y
    and inner.y + inner.height < outer.y + outer.height + 1.0
}

// Returns the part of the window that's below the top bar.
fn below_bar(tab: BrowserTab, width: Int, height: Int) -> BoundingBox {
  bar = tab.bounding_box(css(".top-bar"))
  top = bar.y + bar.height
  BoundingBox { x: 0.0, y: top, width: F64(width), height: F64(height) - top }
}

test "Shift+Tab never puts the focus behind the top bar" {
  set_time_limit(120s)
  (width, height) = each((1366, 650), (1280, 600), (390, 700))
  tab = open_kitchen(30)
  tab.resize(width, height)
  tab.set_reduced_motion(true)
  tab.press_in("Risotto sold out", "shift+tab")
  var stops = List<Text>()
  while not tab.is_focused("More") {
    stops.push(tab.name_of(css(":focus")))
    expect is_inside_to_a_pixel(tab.bounding_box(css(":focus")), below_bar(tab, width, height))
    tab.press("shift+tab")
  }

  expect stops.has("Hold table 9") and stops.has("Rush table 9")
  expect stops.count(name => name.starts_with("Fire") and name.contains("table 9")) == 8
}

fn boxes(tab: BrowserTab, selector: Str) -> List<BoundingBox> {
  if tab.count(css(selector)) == 0 { [] } else { tab.bounding_boxes(css(selector)) }
}

fn expect_focus_can_be_seen(tab: BrowserTab, width: Int, height: Int) {
  focused = tab.bounding_box(css(":focus"))
  window = BoundingBox { x: 0.0, y: 0.0, width: F64(width), height: F64(height) }
  is_below_bar = tab.count(css(".top-bar ~ :focus-within")) > 0
  room = if is_below_bar { below_bar(tab, width, height) } else { window }

  // The report's table is one stop. Where it's too tall to fit, it has to fill the window.
  if focused.height > room.height {
    expect is_inside_to_a_pixel(BoundingBox { ..room, x: focused.x, width: focused.width }, focused)
    return
  }

  expect is_inside_to_a_pixel(focused, room)

  // Any of these may scroll by itself.
  for frame in boxes(tab, ":is(.rail, .courses, .shelf, .reviews):has(:focus)") {
    expect is_inside_to_a_pixel(focused, frame)
  }

  // These are too big for a toast to hide.
  if tab.count(css(".chart:focus, .reviews:focus")) > 0 { return }
  middle = BoundingBox {
    x: focused.x + focused.width / 2.0,
    y: focused.y + focused.height / 2.0,
    width: 1.0,
    height: 1.0,
  }

  expect not boxes(tab, ".toast").any(toast => toast.overlaps(middle))
}

// Goes by Tab from one stop to another, and back by Shift+Tab.
fn expect_every_stop_can_be_seen(tab: BrowserTab, first: Str, last: Str, width: Int, height: Int) {
  tab.resize(width, height)
  tab.set_reduced_motion(true)
  tab.focus(first)
  for (key, end) in [("tab", last), ("shift+tab", first)] {
    while not tab.is_focused(end) {
      tab.press(key)
      expect_focus_can_be_seen(tab, width, height)
    }
  }
}

// The top bar has one row in the first two windows, two in the third and three in the last.
const windows = [(1280, 480), (900, 500), (700, 440), (340, 560)]

test "in a busy kitchen, whatever Tab or Shift+Tab reaches can be seen" {
  set_time_limit(5m)
  (width, height) = windows[each(0..windows.size)]
  tab = open_kitchen(30)

  // That leaves plates on the pass, and marks on the tickets.
  tab.click("Rush table 9")
  step(tab, 8)
  expect_every_stop_can_be_seen(tab, "Resume", "Risotto sold out", width, height)
}

test "on the report, whatever Tab or Shift+Tab reaches can be seen" {
  set_time_limit(120s)
  (width, height) = windows[each(0..windows.size)]
  tab = open_kitchen(11, evening: :early)
  tab.click("Rush table 3")
  skip_to_closing(tab)
  last = "Try again: 7:11 Rushed table 3"
  expect_every_stop_can_be_seen(tab, "Same guests again", last, width, height)
}

test "going up a ticket from under the top bar doesn't scroll at each stop, and close its tip" {
  set_time_limit(120s)
  tab = open_kitchen(30)
  tab.resize(1280, 600)
  tab.press_in("Risotto sold out", "shift+tab")
  while not tab.is_focused("Fire Steak frites, table 9 seat 1") { tab.press("shift+tab") }
  wait(1s)
  expect tab.has_text(role(:tooltip), "Fire it now")
}
