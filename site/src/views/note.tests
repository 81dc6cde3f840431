import test_tabs { css }
import ../player { champion_link, open_page, readme_link, run_to_the_end, text_of, watch_heat }

with test_tabs

test "the note leads a new player from the first tag, to the first miss, to a hint" {
  tab = open_page()
  expect text_of(tab, "#note").starts_with("This cheetah has one wire")
  tab.click("Release the cheetah")
  expect text_of(tab, "#note").starts_with("Watch the white sight lines.")
  tab.press_in("Replay time", "end")
  expect text_of(tab, "#note") == "It tagged Dash in 4.28 s."

  tab.click("See how Ziggy got away")
  expect text_of(tab, ".caption b") == "Ziggy" and tab.is_visible("Pause")
  tab.click("Give me a hint")
  expect tab.has_text(css("details"), "Wire Drift to Steering")

  tab.drag("Drift", "Steering")
  expect text_of(tab, "#note").starts_with("It's wound up.") and tab.count(css("details")) == 0
}

test "once all six heats are won, the note points to the herd, and has a finding and a hint for it" {
  tab = open_page(champion_link)
  run_to_the_end(tab)
  expect text_of(tab, "#note").ends_with("picking one gazelle out of the herd.")
  tab.click("Chase the herd")
  expect text_of(tab, "[role=tab][aria-selected=true] b") == "The herd" and tab.is_visible("Pause")
  expect text_of(tab, "#note").starts_with("It tagged 3 of the herd, the last at 5.32 s.")
  tab.click("Give me a hint")
  expect tab.has_text(css("details"), "Wire Off-center to Speed")
    and tab.count(css(".triumph")) == 0
}

test "the README's link tags the whole herd, which needs no hint" {
  tab = open_page(readme_link)
  watch_heat(tab, "The herd")
  tab.click("Release the cheetah")
  expect text_of(tab, "#note").starts_with("Each sight line has the color")
  tab.click("Skip to the end")
  expect text_of(tab, "#note").starts_with("The whole herd, in 7.62 s!")
  expect text_of(tab, "#story li:last-child") == "7.62 s The cheetah has all six"
  expect tab.count(css(".triumph")) == 1 and tab.count(css(".note details, .note button")) == 0
}

test "the toymaker gives the first cheetah's lead over Dusty as 0.40 s" {
  tab = open_page()
  tab.click("Release the cheetah")
  watch_heat(tab, "Dusty")
  tab.click("Skip to the end")
  expect text_of(tab, "#note")
    .starts_with("Dusty was sliding sideways 0.40 s before her bearing showed it.")
}
