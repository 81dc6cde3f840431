import test_tabs { css }
import ./player { open_page, text_of }

with test_tabs

test "the keys release, step and skip, even straight after tuning a wire" {
  tab = open_page()
  tab.focus("Strength")
  for key in ["p", ".", "e"] { tab.press(key) }
  expect text_of(tab, "#time") == "0.00 s" and tab.is_disabled("Play")

  for key in ["r", ".", ".", ","] { tab.press(key) }
  expect text_of(tab, "#time") == "0.02 s"
  tab.press("p")
  expect tab.is_visible("Pause")
  tab.press("e")
  expect text_of(tab, "#score") == "1 of 6 tagged"
}

test "the manual lists the keys, and closes" {
  tab = open_page()
  tab.click("How it works")
  expect tab.has_text(css("dialog"), "Step forward")
  expect tab.has_text(css("dialog"), "Locked on keeps one until she's tagged")
  expect tab.has_text(css("dialog"), "100% to the side that it last saw her on")
  tab.click("Close")
  expect tab.count(css("dialog")) == 0
}
