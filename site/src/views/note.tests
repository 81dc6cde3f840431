import test_tabs { css }
import ../player { open_page, run_to_the_end, text_of }

with test_tabs

test "the note leads a new player from the first tag, to the first miss, to a hint" {
  tab = open_page()
  expect text_of(tab, "#note").starts_with("This cheetah has one wire")
  tab.click("Release the cheetah")
  expect text_of(tab, "#note").starts_with("Watch the white sight lines.")
  tab.press_in("Replay time", "end")
  expect text_of(tab, "#note") == "It tagged Dash in 4.28 s."

  tab.click("See how Ziggy got away")
  expect text_of(tab, ".caption b") == "Ziggy" and tab.is_visible("Pause")
  tab.click("Give me a hint")
  expect tab.has_text(css("details"), "Wire Drift to Steering")

  tab.drag("Drift", "Steering")
  expect text_of(tab, "#note").starts_with("It's wound up.") and tab.count(css("details")) == 0
}
