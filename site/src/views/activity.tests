import test_tabs { BrowserTab, css }
import ../player {
  open_page, reading_at, readme_link, run_to_the_end, tail_flicker_link, text_of, watch_heat,
}

with test_tabs

const eyes: List<Text> = ["Bearing", "Drift", "Size", "Looming", "Off-center"]
const motors: List<Text> = ["Steering", "Tail", "Speed"]

fn readings_at(tab: BrowserTab, terminals: [Text]) -> List<Text> {
  terminals.map(it => reading_at(tab, it))
}

test "the board has the five eyes and then the three motors" {
  expect open_page().texts(css(".terminal b")) == eyes + motors
}

test "the bearing reaches the steering after the wire's delay, times its strength" {
  tab = open_page()
  tab.type("Strength", "-200")
  tab.type("Delay", "8")
  tab.click("Release the cheetah")

  // Dash starts 10 m ahead and 2 m to the right. That's 11.3 of 75 degrees, and she fills 0.147 of
  // 0.5 radians.
  tab.type("Replay time", "7")
  expect reading_at(tab, "Steering") == "0%"
  expect tab.count(css(".bead")) == 8 and tab.count(css(".bead.negative")) == 7
  tab.type("Replay time", "8")
  expect readings_at(tab, motors) == ["30% left", "0%", "0%"]
  tab.type("Replay time", "0")
  expect readings_at(tab, eyes) == ["15% right", "0%", "+29%", "0%", "+15%"]
}

test "the board goes quiet once the gazelle is behind the cheetah" {
  tab = open_page()
  watch_heat(tab, "Hook")
  run_to_the_end(tab)
  expect readings_at(tab, eyes).all(it => it == "out of view")
  expect readings_at(tab, motors) == ["0%", "0%", "0%"]
}

test "the motors show a search from its first tick to its last, and the tail shows its wire" {
  tab = open_page(tail_flicker_link)
  tab.click("Search")
  watch_heat(tab, "Fibber")
  run_to_the_end(tab)
  tab.type("Replay time", "261")
  drift = reading_at(tab, "Drift")
  tab.type("Replay time", "265")
  expect reading_at(tab, "Speed") == "0%" and tab.count(css(".searching")) == 0

  tab.type("Replay time", "266")
  expect drift != "0%" and readings_at(tab, motors) == ["100% right", drift[..], "−50%"]
  expect text_of(tab, "#search-reading") == "Searching to the right"
  tab.type("Replay time", "286")
  expect readings_at(tab, motors) == ["100% right", "0%", "−50%"]
  tab.type("Replay time", "287")
  expect readings_at(tab, motors) == ["0%", "0%", "0%"] and tab.count(css(".searching")) == 0
}

test "the board shows no search once the whole herd is tagged" {
  tab = open_page(readme_link)
  watch_heat(tab, "The herd")
  run_to_the_end(tab)
  without = text_of(tab, ".reading, #search-reading")
  tab.click("Search")
  run_to_the_end(tab)
  expect text_of(tab, "#time") == "7.62 s" and text_of(tab, ".reading, #search-reading") == without
}
