import random
import test_tabs { BrowserTab, css }
import ./player {
  add_wire, logbook_column, open_as_friend, open_page, open_with_saved, run_to_the_end, share,
  text_of, try_click, wires_of,
}

with test_tabs

test "the wires outlast a reload, even when there are none" {
  tab = open_page()
  tab.type("Strength", "70")
  tab.reload()
  expect tab.value("Strength") == "70"
  tab.click("Cut Bearing → Steering")
  tab.reload()
  expect wires_of(tab).is_empty()
}

test "a damaged saved wiring gives way to the first cheetah, whose changes are saved" {
  text = each(`"size.speed.100.5`, "42", `"size.speed.100.5~drift.ta"`, `"size.speed.900.5"`)
  tab = open_with_saved([("wiring", text)])
  expect wires_of(tab) == ["Bearing → Steering"]
  tab.type("Strength", "70")
  expect tab.stored(:local, "wiring") == `"bearing.steering.70.5"`
}

test "a friend who opens a link gets that cheetah, and can go on to change it" {
  tab = open_page()
  add_wire(tab, "Off-center", "Speed")
  tab.type("Strength", "-40")

  friend = open_as_friend(share(tab))
  expect wires_of(friend) == ["Bearing → Steering", "Off-center → Speed"]
  friend.type("Delay", "10")
  friend.reload()
  expect text_of(friend, ".tuner .number") == "−40% | 0.20 s"
}

test "neither a link nor a broken one costs a player their own wires" {
  tab = open_page()
  add_wire(tab, "Drift", "Tail")
  tab.visit("/?wires=size.speed.100.5")
  expect wires_of(tab) == ["Size → Speed"]
  tab.click("Undo")
  tab.visit("/?wires=size.spe")
  expect tab.has_text(css(".toast"), "couldn't be read")
  expect wires_of(tab) == ["Bearing → Steering", "Drift → Tail"]
}

test "Undo is withdrawn once the swapped-in wires have been changed" {
  tab = open_page("/?wires=size.speed.100.5")
  expect tab.is_visible("Undo")
  tab.type("Strength", "50")
  expect not tab.is_visible("Undo")
}

test "two tabs write in the same logbook, and neither disturbs the other's wires" {
  (first, second) = (open_page(), open_page())
  first.click("Release the cheetah")
  add_wire(second, "Drift", "Steering")
  second.click("Release the cheetah")
  first.click("Skip to the end")
  second.click("Skip to the end")
  expect wires_of(first) == ["Bearing → Steering"]
  expect logbook_column(second, "Run") == ["2 Best heats", "1 Best herd"]
}

const own_wires = "Bearing → Steering +100%, 0.10 s | Drift → Tail +100%, 0.10 s"

test "wires that a link replaced can be had back after its Undo has gone" {
  tab = open_page()
  add_wire(tab, "Drift", "Tail")
  tab.visit("/?wires=size.speed.100.5")
  tab.reload()
  expect text_of(tab, "#shelf .parts small") == own_wires
  tab.click("Refit spare 1")
  expect wires_of(tab) == ["Bearing → Steering", "Drift → Tail"]
}

test "a second Refit doesn't lose the wires that the first replaced" {
  tab = open_page()
  run_to_the_end(tab)
  tab.type("Strength", "50")
  run_to_the_end(tab)
  tab.type("Strength", "100")
  add_wire(tab, "Drift", "Tail")
  tab.click("Refit run 1")
  tab.click("Refit run 2")
  expect text_of(tab, "#shelf .parts small") == own_wires
}

test "Undo in one tab doesn't erase what has since been wired in another" {
  (own, linked) = (open_page(), open_page("/?wires=size.speed.100.5"))
  add_wire(own, "Drift", "Tail")
  own.close()
  linked.click("Undo")
  linked.reload()
  expect text_of(linked, "#shelf .parts small").contains(own_wires)
}

type Move = tune | follow_link | refit_run | refit_spare | undo | run | reload

// Each cheetah here has the one wire, so its strength says which it is. Returns false if the page
// doesn't offer that move just now.
fn try_move(tab: BrowserTab, move: Move, strength: Int, edit made: List<Text>) -> Bool {
  match move {
    :tune => {
      before = tab.value("Strength")
      if before == "{strength}" { return false }
      tab.type("Strength", "{strength}")
      made.retain(it => it != before)
      made.push("{strength}")
    }
    :follow_link => tab.visit("/?wires=bearing.steering.{strength}.5")
    :refit_run => return try_click(tab, "Refit run 1")
    :refit_spare => return try_click(tab, "Refit spare 1")
    :undo => return try_click(tab, "Undo")
    :run => {
      tab.click(css(".launch button"))
      tab.click("Skip to the end")
    }
    :reload => tab.reload()
  }

  true
}

test "in two tabs at random, what a player has wired is theirs until they change it by hand" {
  set_time_limit(240s)
  var dice = random.new(each(1, 2)), made = List<Text>(), taken = Set<Move>()
  tabs = [open_page(), open_page()]
  for turn in 0..200 {
    if turn >= 50 and taken.size == Move.all.size { break }
    tab = tabs[dice.below(2)]
    move = Move.all[dice.below(Move.all.size)]

    // Twelve strengths can't overfill the logbook.
    if not try_move(tab, move, 10 + dice.below(12) * 10, edit made) { continue }
    taken.add(move)

    // The page either opens with each wiring, or lists it.
    listed = tab.texts(css(".parts"))
    for strength in made {
      expect tab.stored(:local, "wiring") == "\"bearing.steering.{strength}.5\""
        or listed.has("Bearing → Steering +{strength}%, 0.10 s")
    }
  }

  expect taken.size == Move.all.size
}

test "only wires that would be lost are set aside, and they leave the shelf for the logbook" {
  tab = open_page("/?wires=size.speed.100.5")
  tab.type("Strength", "50")
  run_to_the_end(tab)
  tab.visit("/?wires=drift.tail.100.5")
  expect tab.count(css("#shelf")) == 0

  tab.click("Refit run 1")
  expect text_of(tab, "#shelf .parts") == "Drift → Tail +100%, 0.10 s"
  tab.click("Refit spare 1")
  run_to_the_end(tab)
  tab.click("Refit run 1")
  expect tab.count(css("#shelf")) == 0 and tab.is_visible("Refit run 2")
}

test "wires that were saved while this tab was frozen are set aside too" {
  tab = open_page()
  tab.store(:local, "wiring", `"drift.tail.100.5"`, is_heard: false)
  tab.type("Strength", "50")
  expect text_of(tab, "#shelf .parts") == "Drift → Tail +100%, 0.10 s"
}

test "a full browser keeps the wires that it has, and saves again once there's room" {
  tab = open_page()
  add_wire(tab, "Drift", "Tail")
  tab.set_storage_full(true)
  tab.visit("/?wires=size.speed.100.5")
  expect tab.stored(:local, "wiring") == `"bearing.steering.100.5~drift.tail.100.5"`

  tab.set_storage_full(false)
  tab.type("Strength", "50")
  tab.reload()
  expect tab.value("Strength") == "50" and text_of(tab, "#shelf .parts small") == own_wires
}

test "a damaged shelf shows the wirings that can still be read" {
  (text, shown) =
    each((`{"blueprints":["size.sp`, ""), (`{"blueprints":["smell.tail.10.5",""]}`, "None"))
  tab = open_with_saved([("shelf", text)])
  tab.type("Strength", "50")
  expect text_of(tab, "#shelf .parts") == shown
  expect tab.stored(:local, "wiring") == `"bearing.steering.50.5"`
}

test "a shelf that was saved as one list opens whole and in order, and takes newer wirings" {
  tab = open_with_saved([("shelf", `{"blueprints":["size.speed.20.5","size.speed.10.5"]}`)])
  add_wire(tab, "Drift", "Tail")
  tab.click("Refit spare 1")
  tab.type("Strength", "30")
  tab.visit("/?wires=drift.tail.10.5")
  expect text_of(tab, "#shelf .parts small")
    == "Size → Speed +10%, 0.10 s | {own_wires} | Size → Speed +30%, 0.10 s"
}

test "a wiring that an older page saved is set aside by a link" {
  tab = open_with_saved([("wiring", `"drift.tail.100.5"`)], address: "/?wires=size.speed.100.5")
  expect text_of(tab, "#shelf .parts") == "Drift → Tail +100%, 0.10 s"
}

test "a damaged key on the shelf hides no other, and a damaged place loses no wiring" {
  tab = open_with_saved([("shelf/replaced/size.speed.10.5", "9223372036854775807")])
  for key in ["shelf/", "shelf/fitted", "shelf/lost/size.speed.20.5", "shelf/fitted/size.sp"] {
    tab.store(:local, key, "1")
  }

  tab.type("Strength", "50")
  expect text_of(tab, "#shelf .parts") == "Size → Speed +10%, 0.10 s"
}

test "a full browser says so until there's room, and still lists the wires that it had saved" {
  tab = open_page()
  run_to_the_end(tab)
  add_wire(tab, "Drift", "Tail")
  tab.set_storage_full(true)
  tab.click("Refit run 1")
  tab.type("Strength", "50")
  expect tab.count(css(".toast"), showing: "couldn't be saved") == 1
  expect text_of(tab, "#shelf .parts small") == own_wires

  tab.set_storage_full(false)
  tab.type("Strength", "60")
  expect tab.count(css(".toast"), showing: "couldn't be saved") == 0
}

test "a shared link leaves out Nearest, and has its wires in order" {
  tab = open_page("/?wires=nearest~search~drift.tail.-80.2~bearing.steering.100.5")
  expect share(tab).ends_with("?wires=search~bearing.steering.100.5~drift.tail.-80.2")
}
