import random
import test_tabs { BrowserTab, css }
import ./player { open_phone, run_to_the_end, text_of }

with test_tabs

// From here, the page has room to scroll either way.
fn bring_to_middle(tab: BrowserTab, control: Str) {
  tab.focus(control)
  tab.scroll_by(control, 0.0, tab.bounding_box(control).y - 400.0)
}

// Puts a finger on a control, at this share of its length, and moves it so many pixels from there.
fn touch(tab: BrowserTab, control: Str, share: F64, path: [(F64, F64)]) {
  start = tab.bounding_box(control)
  (x, y) = (start.width * share, start.height / 2.0)
  tab.finger_down(control, x, y)
  for (right, down) in path {
    scrolled = start.y - tab.bounding_box(control).y
    tab.finger_move(control, x + right, y + down + scrolled)
  }
}

test "a swipe from a slider only scrolls the page, and a tap tunes the wire" {
  tab = open_phone()
  run_to_the_end(tab)
  for (slider, share) in [("Strength", 0.25), ("Delay", 0.75)] {
    bring_to_middle(tab, slider)
    top = tab.bounding_box(slider).y
    touch(tab, slider, share, [(0.0, -200.0)])
    tab.finger_up()
    expect tab.bounding_box(slider).y < top - 100.0
    expect text_of(tab, ".tuner .number") == "+100% | 0.10 s"
    expect tab.value("Strength") == "100" and tab.value("Delay") == "5"
    expect text_of(tab, "#score") == "1 of 6 tagged"
  }

  tab.reload()
  expect text_of(tab, ".tuner .number") == "+100% | 0.10 s"
  run_to_the_end(tab)
  touch(tab, "Strength", 0.25, [])
  tab.finger_up()
  expect text_of(tab, ".tuner .number") == "−110% | 0.10 s"
  expect text_of(tab, "#score") == "0 of 6 tagged" and tab.count(css("#shelf")) == 0
}

const sliders: List<Text> = ["Strength", "Delay", "Replay time"]

// It's paused partway through a heat, with a wiring set aside.
fn open_mid_game() -> BrowserTab {
  tab = open_phone()
  tab.visit("/?wires=size.speed.10.5")
  tab.visit("/?wires=bearing.steering.100.5")
  tab.reload()
  run_to_the_end(tab)
  tab.type("Replay time", "200")
  tab
}

fn saves_of(tab: BrowserTab) -> List<(Text, Text?)> {
  tab.stored_keys(:local).map(key => (copy key, tab.stored(:local, key)))
}

test "a touch that scrolls the page changes nothing, wherever it starts and however it wanders" {
  set_time_limit(240s)
  tab = open_mid_game()
  expect tab.count(css("input[type=range]")) == sliders.size
  (screen, saves) = (tab.screen(), saves_of(tab))
  var dice = random.new(1)
  for control in sliders + ["Search", "Locked on", "Cut Bearing → Steering", "Refit spare 1"] {
    inward = if tab.bounding_box(control).x < 195.0 { 1.0 } else { -1.0 }

    // Straight, after a wobble to one side, at a slant, and turning sideways once it's under way.
    for path in [
      [(0.0, -120.0)][..],
      [(12.0, 0.0), (12.0, -120.0)][..],
      [(60.0, -64.0)][..],
      [(0.0, -60.0), (70.0, -60.0)][..],
    ] {
      for way in [1.0, -1.0] {
        bring_to_middle(tab, control)
        top = tab.bounding_box(css("main")).y
        touch(tab, control, 0.2 + dice.float() * 0.5, path.map(it => (it.0 * inward, it.1 * way)))
        expect tab.bounding_box(css("main")).y != top
        tab.finger_up()
        expect tab.screen() == screen
      }
    }

    expect saves_of(tab) == saves
  }
}

test "after a scroll, every slider still answers a key, a sideways drag, a tap and the mouse" {
  slider = each("Strength", "Delay", "Replay time")
  tab = open_mid_game()
  bring_to_middle(tab, slider)
  touch(tab, slider, 0.5, [(0.0, -60.0)])
  tab.finger_up()

  // What it says is the page's own value, and not just where the browser has put its thumb.
  var said = List<Text?>()
  tab.press_in(slider, "home")
  said.push(tab.attribute(slider, "aria-valuetext"))
  touch(tab, slider, 0.1, [(tab.bounding_box(slider).width * 0.4, 5.0)])
  said.push(tab.attribute(slider, "aria-valuetext"))
  tab.finger_move(slider, tab.bounding_box(slider).width, 10.0)
  tab.finger_up()
  said.push(tab.attribute(slider, "aria-valuetext"))
  touch(tab, slider, 0.5, [])
  tab.finger_up()
  said.push(tab.attribute(slider, "aria-valuetext"))
  tab.point_at(slider, tab.bounding_box(slider).width * 0.8, 10.0)
  tab.pointer_down()
  tab.point_at(slider, 0.0, 10.0)
  said.push(tab.attribute(slider, "aria-valuetext"))
  tab.pointer_up()

  (least, middle, most) = match slider {
    "Strength" => ("−200%", "0%", "+200%")
    "Delay" => ("0.04 s", "0.22 s", "0.40 s")
    else => ("0.00 s", "2.14 s", "4.28 s")
  }

  expect said.map(it => it else "") == [least, middle, most, middle, least]
}
