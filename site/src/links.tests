import test_tabs { css }
import ./player { add_wire, open_as_friend, open_page, share, text_of, wires_of }

with test_tabs

test "a friend who opens a link gets that cheetah, and can go on to change it" {
  tab = open_page()
  add_wire(tab, "Off-center", "Speed")
  tab.type("Strength", "-40")

  friend = open_as_friend(share(tab))
  expect wires_of(friend) == ["Bearing → Steering", "Off-center → Speed"]
  friend.type("Delay", "10")
  friend.reload()
  expect text_of(friend, ".tuner .number") == "−40% | 0.20 s"
}

test "a shared link leaves out Nearest, and has its wires in order" {
  tab = open_page("/?wires=nearest~search~drift.tail.-80.2~bearing.steering.100.5")
  expect share(tab).ends_with("?wires=search~bearing.steering.100.5~drift.tail.-80.2")
}

test "neither a link nor a broken one costs a player their own wires" {
  tab = open_page()
  add_wire(tab, "Drift", "Tail")
  tab.visit("/?wires=size.speed.100.5")
  expect wires_of(tab) == ["Size → Speed"]
  tab.click("Undo")
  tab.visit("/?wires=size.spe")
  expect tab.has_text(css(".toast"), "couldn't be read")
  expect wires_of(tab) == ["Bearing → Steering", "Drift → Tail"]
}
