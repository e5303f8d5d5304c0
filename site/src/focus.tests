// Where the keyboard's focus is on the screen.
import test_tabs { BoundingBox, BrowserTab, css }
import ./playing { open_kitchen }

with test_tabs

// Scrolling goes by whole pixels.
fn is_inside(inner: BoundingBox, outer: BoundingBox) -> Bool {
  outer.x - 1.0 < inner.x
    and inner.x + inner.width < outer.x + outer.width + 1.0
    and outer.y - 1.0 < inner.y
    and inner.y + inner.height < outer.y + outer.height + 1.0
}

// Returns the part of the window that's below the top bar.
fn below_bar(tab: BrowserTab, width: Int, height: Int) -> BoundingBox {
  bar = tab.bounding_box(css(".top-bar"))
  top = bar.y + bar.height
  BoundingBox { x: 0.0, y: top, width: F64(width), height: F64(height) - top }
}

test "Shift+Tab never puts the focus behind the top bar" {
  set_time_limit(120s)
  (width, height) = each((1366, 650), (1280, 600), (390, 700))
  tab = open_kitchen(30)
  tab.resize(width, height)
  tab.set_reduced_motion(true)
  tab.press_in("Risotto sold out", "shift+tab")
  var stops = List<Text>()
  while not tab.is_focused("More") {
    stops.push(tab.name_of(css(":focus")))
    expect is_inside(tab.bounding_box(css(":focus")), below_bar(tab, width, height))
    tab.press("shift+tab")
  }

  expect stops.has("Hold table 9") and stops.has("Rush table 9")
  expect stops.count(name => name.starts_with("Fire") and name.contains("table 9")) == 8
}
