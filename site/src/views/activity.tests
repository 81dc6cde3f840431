import test_tabs { css }
import ../player { open_page, run_to_the_end, watch_heat }

with test_tabs

test "the bearing reaches the steering after the wire's delay, times its strength" {
  tab = open_page()
  tab.type("Strength", "-200")
  tab.type("Delay", "8")
  tab.click("Release the cheetah")

  // Dash starts 10 m ahead and 2 m to the right. That's 11.3 of 75 degrees, and she fills 0.147 of
  // 0.5 radians.
  tab.type("Replay time", "7")
  expect tab.texts(css(".reading"))[5] == "0%"
  expect tab.count(css(".bead")) == 8 and tab.count(css(".bead.negative")) == 7
  tab.type("Replay time", "8")
  expect tab.texts(css(".reading"))[5..] == ["30% left", "0%", "0%"]
  tab.type("Replay time", "0")
  expect tab.texts(css(".reading"))[..5] == ["15% right", "0%", "+29%", "0%", "+15%"]
}

test "the board goes quiet once the gazelle is behind the cheetah" {
  tab = open_page()
  watch_heat(tab, "Hook")
  run_to_the_end(tab)
  readings = tab.texts(css(".reading"))
  expect readings[..5].all(it => it == "out of view") and readings[5..] == ["0%", "0%", "0%"]
}
