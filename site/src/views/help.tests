import test_tabs { css, wait }
import ../playing { open_kitchen, skip_to_closing }

with test_tabs

test "the keys drive the clock, which stands still while the help is open" {
  tab = open_kitchen()
  tab.set_frame_rate(4)
  tab.press("n")
  tab.press("p")
  wait(5s)
  tab.press("?")
  tab.press("n")
  wait(10s)
  tab.click("Yes, chef")
  expect tab.texts(css(".clock")) == ["7:02"] and tab.is_visible("Resume")
}

test "the help explains firing" {
  tab = open_kitchen()
  tab.press("?")
  expect tab.texts(css(".help dt")).has("Fire")
  for words in ["planned time", "Enter", "replanned", "go cold", "needs room"] {
    expect tab.has_text(css(".help .calls"), words)
  }
}

test "the help explains the plan's keys and the cold marks" {
  tab = open_kitchen()
  tab.press("?")
  expect tab.texts(css(".help p b")) == [
    "going cold", "cold", "spoils", "arrow keys", "outlook", "worth", "better call", "Try again",
    "Try it", "retake",
  ]
}

test "the help opens from the report, and explains it" {
  tab = open_kitchen(evening: :early)
  skip_to_closing(tab)
  if each(false, true) { tab.press("?") } else { tab.click("How this works") }
  for words in [
    "outlook", "worth", "better call", "Try again", "Try it", "pick a minute", "retake",
  ] {
    expect tab.has_text(css(".help"), words)
  }

  expect tab.has_text(css(".help"), "of those that both win points and beat your score")
  tab.click("Yes, chef")
  expect tab.texts(css(".score b, .comparison")) == ["84"]
}

test "after closing, the help leaves out the keys that drive the clock" {
  tab = open_kitchen(evening: :early)
  tab.press("?")
  expect tab.has_text(css(".help"), "Pause or resume")
  tab.click("Yes, chef")
  skip_to_closing(tab)
  tab.click("How this works")
  expect tab.has_text(css(".help"), "Show this help")
  expect not tab.has_text(css(".help"), "Pause or resume")
}
