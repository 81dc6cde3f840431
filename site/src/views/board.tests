import test_tabs { BrowserTab, css, wait }
import ../player { add_wire, open_page, run_to_the_end, text_of, wires_of }

with test_tabs

test "a drag either way makes a drift wire, which earns a second tag" {
  tab = open_page()
  (from, to) = each(("Drift", "Steering"), ("Steering", "Drift"))
  tab.drag(from, to)
  expect_a_working_drift_wire(tab)
}

test "so do two clicks, in either order" {
  tab = open_page()
  (from, to) = each(("Drift", "Steering"), ("Steering", "Drift"))
  add_wire(tab, from, to)
  expect_a_working_drift_wire(tab)
}

fn expect_a_working_drift_wire(tab: BrowserTab) {
  expect wires_of(tab) == ["Bearing → Steering", "Drift → Steering"]
  expect text_of(tab, "#prompt") == "Drag or click to add a wire"
  run_to_the_end(tab)
  expect text_of(tab, "#score") == "2 of 6 tagged"
}

test "the keys make a wire too, even after a drag, and Escape drops one that's half made" {
  tab = open_page()
  tab.drag("Size", "Looming")
  tab.press_in("Drift", "enter")
  expect text_of(tab, "#prompt") == "Join Drift to a motor"
  tab.press("escape")
  tab.press_in("Tail", "enter")
  tab.press_in("Size", "space")
  expect wires_of(tab) == ["Bearing → Steering", "Size → Tail"]
}

test "a drag that's called off over a motor makes no wire" {
  tab = open_page()
  tab.point_at("Drift", 20.0, 20.0)
  tab.pointer_down()
  tab.point_at("Tail", 20.0, 20.0)
  expect tab.count(css(".loose")) == 1
  tab.press("escape")
  tab.pointer_up()
  expect tab.count(css(".loose")) == 0 and wires_of(tab) == ["Bearing → Steering"]
  expect text_of(tab, "#prompt") == "Drag or click to add a wire"
}

test "each wire keeps its own tuning, even when it's joined again" {
  tab = open_page()
  add_wire(tab, "Looming", "Speed")
  tab.type("Strength", "-60")
  tab.type("Delay", "12")
  expect text_of(tab, "#effect") == "When she's growing fast, slow down."
  tab.click("Bearing → Steering")
  expect text_of(tab, ".tuner .number") == "+100% | 0.10 s" and tab.value("Strength") == "100"
  add_wire(tab, "Looming", "Speed")
  expect text_of(tab, ".tuner .number") == "−60% | 0.24 s" and wires_of(tab).size == 2
}

test "a seventh wire is refused, with the reason" {
  tab = open_page()
  for signal in ["Bearing", "Drift", "Size", "Looming", "Off-center"] {
    add_wire(tab, signal, "Tail")
  }

  add_wire(tab, "Size", "Speed")
  expect text_of(tab, "#wire-count") == "6 of 6 wires" and not wires_of(tab).has("Size → Speed")
  expect tab.has_text(css(".toast"), "Cut one first.")
}

test "a double click cuts one wire, and a bare cheetah tags nobody" {
  tab = open_page()
  add_wire(tab, "Drift", "Tail")
  tab.double_click("Cut Drift → Tail")
  tab.click("Cut Bearing → Steering")
  expect text_of(tab, "#effect") == "With no wires, the cheetah runs straight ahead."
  run_to_the_end(tab)
  expect text_of(tab, "#score") == "0 of 6 tagged"
}

test "changing a wire during a replay calls everyone back to their marks" {
  tab = open_page()
  run_to_the_end(tab)
  tab.click("Play")
  wait(1s)
  tab.type("Strength", "150")
  wait(1s)
  expect text_of(tab, "#time") == "0.00 s" and text_of(tab, "#score") == "0 of 6 tagged"
  expect tab.is_visible("Release the cheetah")
}

test "on a phone, Off-center's name takes one line, like the others" {
  tab = open_page()
  tab.resize(360, 640)
  run_to_the_end(tab)
  long = tab.bounding_box(css(".terminal b", text: "Off-center"))
  short = tab.bounding_box(css(".terminal b", text: "Bearing"))
  expect long.height.is_near(short.height, 0.5)
}

fn expect_words_inside_terminals(tab: BrowserTab) {
  boxes = tab.bounding_boxes(css(".terminal"))
  for at, words in tab.bounding_boxes(css(".terminal b, .terminal small")) {
    box = boxes[at / 2]
    expect box.x <= words.x and words.x + words.width <= box.x + box.width
    expect box.y <= words.y and words.y + words.height <= box.y + box.height
  }
}

test "in a window of any width, each terminal's name and reading stay inside it" {
  tab = open_page()
  for is_released in [false, true] {
    if is_released { run_to_the_end(tab) }
    for width in [320, 344, 360, 375, 390, 414, 700, 1000, 1600] {
      tab.resize(width, 700)
      expect_words_inside_terminals(tab)
    }
  }
}

test "the tuner says what a wire does, and one at no strength is still counted" {
  tab = open_page("/?wires=nearest~search~drift.tail.-80.2~bearing.steering.100.5")
  tab.click("Drift → Tail")
  expect text_of(tab, "#effect") == "When she slides right, swing the tail left, and vice versa."
  tab.type("Strength", "0")
  expect text_of(tab, "#effect") == "At no strength, this wire does nothing."
  expect text_of(tab, "#wire-count") == "2 of 6 wires"
}
