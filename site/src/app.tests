import test_tabs { css, open_blank_tab }
import ./player { open_page, run_to_the_end, wires_of }

with test_tabs

test "on a phone, a finger makes a wire, a release shows the chase, and nothing sticks out" {
  tab = open_blank_tab()
  tab.add_touch_screen()
  tab.resize(360, 640)
  tab.visit("/")
  tab.tap("Size")
  tab.tap("Speed")
  tab.finger_down("Drift", 20.0, 20.0)
  tab.finger_move("Steering", 20.0, 20.0)
  tab.finger_up()
  expect wires_of(tab) == ["Bearing → Steering", "Size → Speed", "Drift → Steering"]

  tab.tap("Release the cheetah")
  expect tab.bounding_box(css("#field")).y > -1.0
  tab.tap("Skip to the end")
  expect not tab.overflows_horizontally(css("html"))
  expect not tab.overflows_horizontally(css(".transport"))
}

test "in a small window, no heat's result is cut off" {
  tab = open_page()
  tab.resize(1000, 700)
  run_to_the_end(tab)
  expect not tab.overflows_horizontally(css(".result.tagged"))
}

test "nothing that a person does at random breaks the page" {
  set_time_limit(120s)
  open_page().run_random_steps(60)
}
