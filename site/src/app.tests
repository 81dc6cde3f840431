import test_tabs { css, open_blank_tab }
import ./player { champion_link, open_page, open_phone, run_to_the_end, watch_heat, wires_of }

with test_tabs

test "on a phone, a finger makes a wire, a release shows the chase, and nothing sticks out" {
  tab = open_phone(width: 360, height: 640)
  tab.tap("Size")
  tab.tap("Speed")
  tab.finger_down("Drift", 20.0, 20.0)
  tab.finger_move("Steering", 20.0, 20.0)
  tab.finger_up()
  expect wires_of(tab) == ["Bearing → Steering", "Size → Speed", "Drift → Steering"]

  tab.tap("Release the cheetah")
  expect tab.bounding_box(css("#field")).y > -1.0
  tab.tap("Skip to the end")
  expect not tab.overflows_horizontally(css("html"))
  expect not tab.overflows_horizontally(css(".transport"))
}

test "in a small window, no heat's result is cut off" {
  tab = open_page()
  tab.resize(1000, 700)
  run_to_the_end(tab)
  expect not tab.overflows_horizontally(css(".result.tagged"))
  expect not tab.overflows_horizontally(css("#herd-result"))
  expect not tab.overflows_horizontally(css("[role=tab] b", text: "The herd"))
}

test "nothing that a person does at random breaks the page" {
  set_time_limit(120s)
  open_page().run_random_steps(60)
}

test "on a phone, Release is on the first screen, and stays clear of toasts and of the board" {
  (width, height) = each((320, 568), (390, 800), (800, 380))
  tab = open_blank_tab()
  tab.resize(width, height)
  tab.visit(champion_link)
  button = tab.bounding_box("Release the cheetah")
  toast = tab.bounding_box(css(".toast"))
  expect toast.y + toast.height <= button.y and button.y + button.height <= F64(height)

  tab.focus("Delay")
  slider = tab.bounding_box("Delay")
  expect slider.y + slider.height <= tab.bounding_box("Release the cheetah").y
  watch_heat(tab, "The herd")
  run_to_the_end(tab)
  expect not tab.overflows_horizontally(css("html"))
}

test "in a wide window, no toast covers the toymaker's note" {
  (width, height) = each((1280, 800), (1000, 700), (1920, 1080))
  tab = open_blank_tab()
  tab.resize(width, height)
  tab.visit(champion_link)
  for _ in 0..3 { tab.click("Share") }
  note = tab.bounding_box(css(".note"))
  toasts = tab.bounding_boxes(css(".toast"))
  expect not toasts.is_empty() and toasts.all(it => 0.0 <= it.x and it.x + it.width <= note.x)
}
