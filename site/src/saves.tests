import test_tabs
import ./player { add_wire, logbook_column, open_page, open_with_saved, wires_of }

with test_tabs

test "the wires outlast a reload, even when there are none" {
  tab = open_page()
  tab.type("Strength", "70")
  tab.reload()
  expect tab.value("Strength") == "70"
  tab.click("Cut Bearing → Steering")
  tab.reload()
  expect wires_of(tab).is_empty()
}

test "a damaged saved wiring gives way to the first cheetah, whose changes are saved" {
  text = each(`"size.speed.100.5`, "42", `"size.speed.100.5~drift.ta"`, `"size.speed.900.5"`)
  tab = open_with_saved([("wiring", text)])
  expect wires_of(tab) == ["Bearing → Steering"]
  tab.type("Strength", "70")
  expect tab.stored(:local, "wiring") == `"bearing.steering.70.5"`
}

test "two tabs write in the same logbook, and neither disturbs the other's wires" {
  (first, second) = (open_page(), open_page())
  first.click("Release the cheetah")
  add_wire(second, "Drift", "Steering")
  second.click("Release the cheetah")
  first.click("Skip to the end")
  second.click("Skip to the end")
  expect wires_of(first) == ["Bearing → Steering"]
  expect logbook_column(second, "Run") == ["2 Best heats", "1 Best herd"]
}
