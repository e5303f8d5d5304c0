// Keeps what Tab reaches in sight. A browser scrolls to it, but not if it's only behind the top bar
// or a toast, or mostly off the side of the rail.
import browser
import ../announcements

// This leaves room for the focus ring.
const gap_below_bar = 6.0

// A click or a return to the window moves the focus too, and mustn't scroll the page.
var is_tabbing = false

pub fn hear_key(event: KeyEvent) { @is_tabbing = event.key == "Tab" }

pub fn hear_focus() {
  if not @is_tabbing { return }
  @is_tabbing = false
  focused = document.query_selector(":focus-visible") else return
  was = focused.get_bounding_client_rect()
  scroll_to(focused, :nearest, :nearest)
  now = focused.get_bounding_client_rect()

  // A scroll closes a tip. So one that's needed goes to the middle, which shows the next stops too.
  block: ScrollLogicalPosition = if now.y == was.y { :nearest } else { :center }
  scroll_to(focused, block, if now.x == was.x { :nearest } else { :center })
  if is_behind_toast(focused) { announcements.dismiss_toasts() }
}

fn scroll_to(focused: Element, block: ScrollLogicalPosition, inline: ScrollLogicalPosition) {
  focused.scroll_into_view(block: block, inline: inline)

  // The bar is measured, since it has from one row to three.
  bar = document.query_selector(".top-bar:not(:focus-within)") else return
  clear_from = bar.get_bounding_client_rect().bottom + gap_below_bar
  window.scroll_by(0, min(0.0, focused.get_bounding_client_rect().top - clear_from))
}

// The other stops are the plan and the report's table, which are too big for a toast to hide.
fn is_behind_toast(focused: Element) -> Bool {
  if not focused.matches("button:not(.toasts *), select") { return false }
  box = focused.get_bounding_client_rect()
  in_front = document.element_from_point(box.x + box.width / 2.0, box.y + box.height / 2.0)
  in_front?.closest(".toasts") is not none
}
