import test_tabs
import ./player { open_page }

with test_tabs

test "Undo is withdrawn once the swapped-in wires have been changed" {
  tab = open_page("/?wires=size.speed.100.5")
  expect tab.is_visible("Undo")
  tab.type("Strength", "50")
  expect not tab.is_visible("Undo")
}
