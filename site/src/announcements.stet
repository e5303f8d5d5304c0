// Puts bad news in a toast, and takes toasts away.
import widgets/toasts
import ./news
import ./rules/incident { Incident }

pub fn tell_bad_news(incidents: [Incident]) {
  bad = incidents.filter(news.is_bad)
  if not bad.is_empty() {
    toasts.show(bad.map(news.describe).join(" "), kind: :warning)
  }
}

// Stet's toasts have no call that takes one away, so this presses their buttons.
pub fn dismiss_toasts() {
  buttons = ".toast button"
  for i in reverse 0..Window.find(buttons, "").size { Window.click_match(buttons, i) }
}
