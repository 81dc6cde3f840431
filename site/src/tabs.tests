// Several tabs at once, none of which may lose another's wiring.
import test_tabs { BrowserTab }
import ./player { add_wire, open_page, run_to_the_end, text_of, wires_of }

with test_tabs

const two_wires = "Bearing → Steering +100%, 0.10 s | Drift → Tail +100%, 0.10 s"

fn set_aside(tab: BrowserTab) -> Text { text_of(tab, "#shelf .parts small") }

// The first cheetah has been run, and both boards have it with a second wire.
fn open_twins() -> (BrowserTab, BrowserTab) {
  first = open_page()
  run_to_the_end(first)
  add_wire(first, "Drift", "Tail")
  (first, open_page())
}

test "a wiring that another tab has changed is set aside by a Refit, a link or a reload" {
  (first, second) = open_twins()
  second.click("Cut Drift → Tail")
  match each("refit", "link", "reload") {
    "refit" => first.click("Refit run 1")
    "link" => first.visit("/?wires=size.speed.10.5")
    else => first.reload()
  }

  expect set_aside(first) == two_wires
  first.reload()
  expect set_aside(first) == two_wires
  first.click("Refit spare 1")
  expect wires_of(first) == ["Bearing → Steering", "Drift → Tail"]
}

test "a wiring that another tab has changed outlasts its own tab" {
  (first, second) = open_twins()
  second.click("Cut Drift → Tail")
  first.close()
  expect set_aside(second) == two_wires
}

test "a wiring that one tab has set aside stays there when another changes its own copy" {
  (first, second) = open_twins()
  first.click("Refit run 1")
  second.click("Cut Drift → Tail")
  expect set_aside(first) == two_wires
}

test "with one tab, changes by hand set nothing aside, even on a later visit" {
  tab = open_page()
  run_to_the_end(tab)
  for strength in 11..=20 { tab.type("Strength", "{strength * 10}") }
  add_wire(tab, "Drift", "Tail")
  tab.click("Search")
  expect set_aside(tab) == ""

  tab.reload()
  tab.type("Delay", "9")
  tab.close()
  later = open_page()
  later.type("Delay", "10")
  expect set_aside(later) == "" and wires_of(later).size == 2
}
