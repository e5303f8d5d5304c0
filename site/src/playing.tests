// What the page tests share: steps to take, ways to read the page, and scenes that several begin
// from. They play an evening's usual guests, who never change.
import test_tabs { BrowserTab, css, open_blank_tab, open_tab, wait }
import ./rules/evening { Evening }
import ./rules/menu { Dish }
import ./rules/sitting { Sitting }

pub fn open_kitchen(minute: Int = 0, evening: Evening = :friday) -> BrowserTab {
  tab = open_tab("/")
  tab.click("Work {evening.title}")
  step(tab, minute)
  tab
}

// Opens the page with this as its kept service.
pub fn reopen(played: Sitting) -> BrowserTab {
  tab = open_blank_tab()
  tab.store(:local, "service", played.to_text())
  tab.visit("/")
  tab
}

pub fn step(tab: BrowserTab, minutes: Int) {
  for _ in 0..minutes { tab.click("+1 min") }
}

pub fn sell_out(tab: BrowserTab, dishes: [Dish]) {
  for dish in dishes { tab.click("{dish.label} sold out") }
}

pub fn skip_to_closing(tab: BrowserTab) {
  tab.click("More")
  tab.click("Skip to closing")
  tab.click("Let it run")
}

pub fn walk_out(tab: BrowserTab) {
  for button in ["More", "Leave", "Walk out"] { tab.click(button) }
}

pub fn try_it(tab: BrowserTab) {
  wait(1s)
  tab.click("Try it")
}

pub fn heading(tab: BrowserTab) -> List<Text> { tab.texts(css("h1, .clock")) }

// Returns the lines of a table's ticket.
pub fn ticket(tab: BrowserTab, table: Int) -> List<Text> {
  tab.texts(css("[aria-label='Table {table}'] :is(h3, li, .trouble)"))
}

pub fn marked_lines(tab: BrowserTab) -> List<Text> { tab.texts(css(".ticket li:has(.mark)")) }

pub fn portions(tab: BrowserTab, dish: Str) -> List<Text> { tab.texts(css(".dish-{dish} .count")) }

// Returns the log's lines, newest first.
pub fn log_lines(tab: BrowserTab) -> List<Text> { tab.texts(css(".log li")) }

// Returns the words of the tickets, the stations, the pass, the plan, the log and the portions.
pub fn whole_kitchen(tab: BrowserTab) -> List<Text> { tab.texts(css(".rail, .line, .office")) }

pub fn tip_of(tab: BrowserTab, button: Str) -> Text {
  tab.attribute(button, "data-tip") else panic("the button has no tip")
}

// Returns what a Rush button's tip says after its first sentence.
pub fn rush_warnings(tab: BrowserTab, table: Int) -> Text? {
  tip = tip_of(tab, "Rush table {table}")
  try tip.cut_text(". ").1
}

// Returns the whole number that an element's own style gives to a CSS variable.
pub fn style(tab: BrowserTab, target: Str, variable: Str) -> Int? {
  declarations = try tab.attribute(target, "style")
  rest = try declarations.cut_text("{variable}:").1
  rest.cut(';').0.trim().to_int()
}

pub fn score_and_heading(tab: BrowserTab) -> List<Text> { tab.texts(css(".score b, h1")) }

pub fn score(tab: BrowserTab) -> List<Text> { tab.texts(css(".score b")) }

// Returns a column of the report's table, counting from 1.
pub fn cells(tab: BrowserTab, column: Int) -> List<Text> {
  tab.texts(css("td:nth-child({column})"))
}

// Returns what held a table up, its complaints, its coolest plate and its score.
pub fn report_row(tab: BrowserTab, table: Int) -> List<Text> {
  tab.texts(css("tbody tr:nth-child({table}) td"))[1..]
}

// Waits for the report's figures, and returns each call, its worth and the tables that it changed.
pub fn calls(tab: BrowserTab) -> List<Text> {
  wait(1s)
  tab.texts(css(".call, .worth, .tables"))
}

// The same, without the tables.
pub fn calls_and_worths(tab: BrowserTab) -> List<Text> {
  wait(1s)
  tab.texts(css(".call, .worth"))
}

// Waits for the report's better call, and returns it if there is one.
pub fn better_call(tab: BrowserTab) -> List<Text> {
  wait(1s)
  tab.texts(css(".advice b"))
}

// Drops table 1's steak at 7:08, when its salmon and fish are already cooking for 7:13. The remake
// takes from 7:09 to 7:21.
pub fn drop_first_steak() -> BrowserTab {
  tab = open_kitchen(8)
  tab.click("Drop Steak frites, table 1 seat 1")
  tab
}

pub fn drop_table_threes_steak() -> BrowserTab {
  tab = open_kitchen(18)
  tab.click("Drop Steak frites, table 3 seat 1")
  tab
}

// Rushes table 6 on Early doors at 7:28. That leaves table 5's steak ready at 7:40, for mains that
// are out at 7:52.
pub fn rush_past_a_steak() -> BrowserTab {
  tab = open_kitchen(28, evening: :early)
  expect marked_lines(tab).is_empty()
  tab.click("Rush table 6")
  tab
}

pub fn fire_the_risotto() -> BrowserTab {
  tab = open_kitchen(17, evening: :early)
  tab.click("Fire Risotto, table 5 seat 1")
  tab
}

// At 7:03, drops table 1's steak and then sells out of burgers, and skips to closing.
pub fn drop_steak_and_sell_out() -> BrowserTab {
  tab = open_kitchen(3)
  for button in ["Drop Steak frites, table 1 seat 1", "Burger sold out"] { tab.click(button) }
  skip_to_closing(tab)
  tab
}

// Rushes table 9 at 7:30, sends table 4's mains ahead at 7:36, and skips to closing.
pub fn play_friday() -> BrowserTab {
  tab = open_kitchen(30)
  tab.click("Rush table 9")
  step(tab, 6)
  tab.click("Send table 4 now")
  skip_to_closing(tab)
  tab
}
