import test_tabs { BrowserTab, css }
import ../player { open_as_friend, open_page, run_to_the_end, share, text_of, wires_of }

with test_tabs

fn focus_of(tab: BrowserTab) -> Text { text_of(tab, "#focus [aria-pressed=true]") }

test "a change of focus is a change of cheetah, which is saved, shared, refitted and set aside" {
  tab = open_page()
  run_to_the_end(tab)
  tab.click("Locked on")
  expect text_of(tab, "#time") == "0.00 s" and text_of(tab, "#score") == "0 of 6 tagged"
  expect tab.is_visible("Release the cheetah") and tab.count(css(".rosette")) == 0

  tab.reload()
  expect focus_of(tab) == "Locked on"
  friend = open_as_friend(share(tab))
  expect focus_of(friend) == "Locked on" and wires_of(friend) == ["Bearing → Steering"]

  tab.click("Refit run 1")
  expect focus_of(tab) == "Nearest"
  expect text_of(tab, "#shelf small") == "Locked on | Bearing → Steering +100%, 0.10 s"
  tab.click("Refit spare 1")
  expect focus_of(tab) == "Locked on"
}

test "the focus outlasts a change of wires, and choosing it again recalls nobody" {
  tab = open_page()
  tab.click("Straight ahead")
  tab.type("Strength", "50")
  tab.click("Cut Bearing → Steering")
  tab.reload()
  run_to_the_end(tab)
  tab.click(css("#focus button", text: "Straight ahead"))
  expect focus_of(tab) == "Straight ahead" and tab.is_visible("Watch it again")
}
