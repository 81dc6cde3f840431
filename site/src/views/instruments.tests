import test_tabs { css }
import ../player { open_page, run_to_the_end, text_of, watch_heat }

with test_tabs

test "the eye shows the gazelle at her bearing, and says when she's out of view" {
  tab = open_page()

  // Dash, who is red, starts 15% of the way to the right edge of the view.
  middle = tab.bounding_box(css("#eye")).width / 2.0
  expect tab.color_at(css("#eye"), middle * 1.15, 26.0).r > 230
  expect tab.color_at(css("#eye"), middle * 0.85, 26.0).r < 180
  expect text_of(tab, ".eye") == "What it sees"

  watch_heat(tab, "Hook")
  run_to_the_end(tab)
  expect text_of(tab, ".eye") == "It can't see her"
}

test "off the mark, the cheetah spends 9 of its 14 units of grip on speeding up" {
  tab = open_page()
  tab.click("Cut Bearing → Steering")
  tab.click("Release the cheetah")
  tab.type("Replay time", "25")
  expect text_of(tab, ".grip figcaption > *") == "4.5 m/s | 64% of grip | on grass"

  // The dial's radius is 27 pixels, so the needle's tip is 17 above its middle.
  expect tab.color_at(css("#grip"), 32.0, 14.0).r > 230
  expect tab.color_at(css("#grip"), 32.0, 49.0).r < 120
}

test "in a skid to the right on dust, the needle is at the right of a smaller circle" {
  tab = open_page()
  watch_heat(tab, "Dusty")
  run_to_the_end(tab)
  tab.click(css("#story li:nth-child(2) button"))

  // Dust has 6 of grass's 14 units, which is 11.6 pixels.
  expect tab.color_at(css("#grip"), 41.0, 32.0).r == 255
  expect tab.color_at(css("#grip"), 23.0, 32.0).r < 200
}
