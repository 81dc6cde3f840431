import test_tabs { BrowserTab, css, open_blank_tab }
import ../player { run_to_the_end, text_of }

with test_tabs

fn open_phone() -> BrowserTab {
  tab = open_blank_tab()
  tab.add_touch_screen()
  tab.resize(390, 800)
  tab.visit("/")
  tab.set_frame_rate(5)
  tab
}

// Puts a finger on a slider, at this share of its length, and moves it so many pixels from there.
fn touch(tab: BrowserTab, slider: Str, share: F64, path: [(F64, F64)]) {
  box = tab.bounding_box(slider)
  (x, y) = (box.width * share, box.height / 2.0)
  tab.finger_down(slider, x, y)
  for (right, down) in path { tab.finger_move(slider, x + right, y + down) }
}

test "a swipe from a slider only scrolls the page, and a tap tunes the wire" {
  tab = open_phone()
  run_to_the_end(tab)
  for (slider, share) in [("Strength", 0.25), ("Delay", 0.75)] {
    tab.focus(slider)
    top = tab.bounding_box(slider).y
    touch(tab, slider, share, [(0.0, -200.0)])
    tab.finger_up()
    expect tab.bounding_box(slider).y < top - 100.0
    expect text_of(tab, ".tuner .number") == "+100% | 0.10 s"
    expect tab.value("Strength") == "100" and tab.value("Delay") == "5"
    expect text_of(tab, "#score") == "1 of 6 tagged"
  }

  tab.reload()
  expect text_of(tab, ".tuner .number") == "+100% | 0.10 s"
  run_to_the_end(tab)
  touch(tab, "Strength", 0.25, [])
  tab.finger_up()
  expect text_of(tab, ".tuner .number") == "−110% | 0.10 s"
  expect text_of(tab, "#score") == "0 of 6 tagged" and tab.count(css("#shelf")) == 0
}
