import test_tabs { css }
import ../player {
  add_wire, logbook_column, open_as_friend, open_page, readme_link, run_to_the_end, share,
  tail_flicker_link, text_of, wires_of,
}

with test_tabs

test "turning Search on is a change of cheetah, which is saved, shared, refitted and set aside" {
  tab = open_page()
  expect not tab.is_checked("Search")
  run_to_the_end(tab)
  tab.click("Search")
  expect text_of(tab, "#time") == "0.00 s" and text_of(tab, "#score") == "0 of 6 tagged"
  expect tab.is_visible("Release the cheetah") and tab.count(css(".rosette")) == 0

  tab.reload()
  expect tab.is_checked("Search")
  friend = open_as_friend(share(tab))
  expect friend.is_checked("Search") and wires_of(friend) == ["Bearing → Steering"]

  tab.click("Refit run 1")
  expect not tab.is_checked("Search")
  expect text_of(tab, "#shelf small") == "Nearest, Search on | Bearing → Steering +100%, 0.10 s"
  tab.click("Refit spare 1")
  expect tab.is_checked("Search")
}

test "an old link turns Search off, and with it on that cheetah tags one more" {
  tab = open_page("/?wires=search")
  expect text_of(tab, "#effect")
    == "With no wires, the cheetah runs straight ahead, except when it's searching."
  tab.visit(tail_flicker_link)
  expect not tab.is_checked("Search")
  run_to_the_end(tab)
  tab.click("Search")
  run_to_the_end(tab)
  expect text_of(tab, "#score") == "4 of 6 tagged"
  expect logbook_column(tab, "Heats") == ["4", "3"]
  expect logbook_column(tab, "Time to tag") == ["16.08 s", "9.44 s"]
}

test "equal scores with Search off and on are two entries, and the logbook says which is which" {
  tab = open_page(readme_link)
  run_to_the_end(tab)
  tab.click("Search")
  run_to_the_end(tab)
  tab.reload()
  expect text_of(tab, "#logbook .focus") == "Locked on, Search on | Locked on"
  for (heading, both) in [
    ("Heats", "6"), ("Time to tag", "18.84 s"), ("Herd", "6"), ("Last tag", "7.62 s"),
  ] {
    expect logbook_column(tab, heading) == [both, both]
  }
}

test "Search takes no wire's place, and outlasts a change of wires or of focus" {
  tab = open_page()
  tab.click("Search")
  for signal in ["Bearing", "Drift", "Size", "Looming", "Off-center"] {
    add_wire(tab, signal, "Tail")
  }

  expect text_of(tab, "#wire-count") == "6 of 6 wires" and tab.count(css(".toast")) == 0
  tab.type("Strength", "50")
  tab.click("Cut Off-center → Tail")
  tab.click("Straight ahead")
  tab.reload()
  expect tab.is_checked("Search") and wires_of(tab).size == 5
}
