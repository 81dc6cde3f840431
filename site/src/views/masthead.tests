import test_tabs { css }
import ../player { add_wire, open_as_friend, open_page, wires_of }

type Refuser {}

Refuser is Copier {
  fn put(self, _text: Str) -> Copier.put { :refused }
}

test "a link that the browser won't copy is shown instead" with test_tabs, Copier = Refuser {} {
  tab = open_page()
  tab.click("Share")
  expect tab.value("Copy this link").ends_with("/?wires=bearing.steering.100.5")
  expect tab.copied() is none and tab.count(css(".toast")) == 0
  tab.click("Close")
  expect tab.count(css("dialog")) == 0

  add_wire(tab, "Drift", "Tail")
  tab.click("Share")
  link = tab.value("Copy this link")
  tab.press("escape")
  expect tab.count(css("dialog")) == 0

  friend = open_as_friend(link)
  expect wires_of(friend) == ["Bearing → Steering", "Drift → Tail"]
}
