// Steps that the page tests share. They all play the Friday rush, whose guests never change.
import test_tabs { BrowserTab, css, open_tab }

pub fn open_kitchen(minute: Int = 0) -> BrowserTab {
  tab = open_tab("/")
  step(tab, minute)
  tab
}

pub fn step(tab: BrowserTab, minutes: Int) {
  for _ in 0..minutes { tab.click("+1 min") }
}

// Returns the lines of a table's ticket.
pub fn ticket(tab: BrowserTab, table: Int) -> List<Text> {
  tab.texts(css("[aria-label='Table {table}'] :is(h3, li, .trouble)"))
}

// Returns the whole number that an element's own style gives to a CSS variable.
pub fn style(tab: BrowserTab, target: Str, variable: Str) -> Int? {
  declarations = try tab.attribute(target, "style")
  rest = try declarations.cut_text("{variable}:").1
  rest.cut(';').0.trim().to_int()
}
