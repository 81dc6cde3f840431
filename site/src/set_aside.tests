// "Set aside", which keeps each wiring that hasn't been run from being lost.
import random
import test_tabs { BrowserTab, css }
import ./lagging { Lagging, browser_of }
import ./player {
  add_wire, open_page, open_with_saved, run_to_the_end, text_of, try_click, wires_of,
}

with test_tabs

const two_wires = "Bearing → Steering +100%, 0.10 s | Drift → Tail +100%, 0.10 s"

fn set_aside(tab: BrowserTab) -> Text { text_of(tab, "#shelf .parts small") }

// In one tab.

test "wires that a link replaced can be had back after its Undo has gone" {
  tab = open_page()
  add_wire(tab, "Drift", "Tail")
  tab.visit("/?wires=size.speed.100.5")
  tab.reload()
  expect set_aside(tab) == two_wires
  tab.click("Refit spare 1")
  expect wires_of(tab) == ["Bearing → Steering", "Drift → Tail"]
}

test "a second Refit doesn't lose the wires that the first replaced" {
  tab = open_page()
  run_to_the_end(tab)
  tab.type("Strength", "50")
  run_to_the_end(tab)
  tab.type("Strength", "100")
  add_wire(tab, "Drift", "Tail")
  tab.click("Refit run 1")
  tab.click("Refit run 2")
  expect set_aside(tab) == two_wires
}

test "only wires that would be lost are set aside, and they leave the shelf for the logbook" {
  tab = open_page("/?wires=size.speed.100.5")
  tab.type("Strength", "50")
  run_to_the_end(tab)
  tab.visit("/?wires=drift.tail.100.5")
  expect tab.count(css("#shelf")) == 0

  tab.click("Refit run 1")
  expect text_of(tab, "#shelf .parts") == "Drift → Tail +100%, 0.10 s"
  tab.click("Refit spare 1")
  run_to_the_end(tab)
  tab.click("Refit run 1")
  expect tab.count(css("#shelf")) == 0 and tab.is_visible("Refit run 2")
}

test "with one tab, changes by hand set nothing aside, even on a later visit" {
  tab = open_page()
  run_to_the_end(tab)
  for strength in 11..=20 { tab.type("Strength", "{strength * 10}") }
  add_wire(tab, "Drift", "Tail")
  tab.click("Search")
  expect set_aside(tab) == ""

  tab.reload()
  tab.type("Delay", "9")
  tab.close()
  later = open_page()
  later.type("Delay", "10")
  expect set_aside(later) == "" and wires_of(later).size == 2
}

// With storage that's already in use, old, damaged or full.

test "a saved shelf lists all but the wiring on the board, oldest first, even once that's tuned" {
  tab = open_with_saved([
    ("wiring", `"size.speed.30.5"`),
    ("shelf/fitted/size.speed.20.5", "1"),
    ("shelf/replaced/size.speed.10.5", "2"),
    ("shelf/fitted/size.speed.30.5", "3"),
  ])
  expect wires_of(tab) == ["Size → Speed"] and tab.value("Strength") == "30"

  listed = "Size → Speed +20%, 0.10 s | Size → Speed +10%, 0.10 s"
  expect set_aside(tab) == listed
  tab.type("Strength", "40")
  expect set_aside(tab) == listed
}

test "a shelf that was saved as one list opens whole and in order, and takes newer wirings" {
  tab = open_with_saved([("shelf", `{"blueprints":["size.speed.20.5","size.speed.10.5"]}`)])
  add_wire(tab, "Drift", "Tail")
  tab.click("Refit spare 1")
  tab.type("Strength", "30")
  tab.visit("/?wires=drift.tail.10.5")
  expect set_aside(tab) == "Size → Speed +10%, 0.10 s | {two_wires} | Size → Speed +30%, 0.10 s"
}

test "a wiring that an older page saved is set aside by a link" {
  tab = open_with_saved([("wiring", `"drift.tail.100.5"`)], address: "/?wires=size.speed.100.5")
  expect text_of(tab, "#shelf .parts") == "Drift → Tail +100%, 0.10 s"
}

test "a damaged shelf shows the wirings that can still be read" {
  (text, shown) =
    each((`{"blueprints":["size.sp`, ""), (`{"blueprints":["smell.tail.10.5",""]}`, "None"))
  tab = open_with_saved([("shelf", text)])
  tab.type("Strength", "50")
  expect text_of(tab, "#shelf .parts") == shown
  expect tab.stored(:local, "wiring") == `"bearing.steering.50.5"`
}

test "a damaged key on the shelf hides no other, and a damaged place loses no wiring" {
  tab = open_with_saved([("shelf/replaced/size.speed.10.5", "9223372036854775807")])
  for key in ["shelf/", "shelf/fitted", "shelf/lost/size.speed.20.5", "shelf/fitted/size.sp"] {
    tab.store(:local, key, "1")
  }

  tab.type("Strength", "50")
  expect text_of(tab, "#shelf .parts") == "Size → Speed +10%, 0.10 s"
}

test "a full browser keeps the wires that it has, and saves again once there's room" {
  tab = open_page()
  add_wire(tab, "Drift", "Tail")
  tab.set_storage_full(true)
  tab.visit("/?wires=size.speed.100.5")
  expect tab.stored(:local, "wiring") == `"bearing.steering.100.5~drift.tail.100.5"`

  tab.set_storage_full(false)
  tab.type("Strength", "50")
  tab.reload()
  expect tab.value("Strength") == "50" and set_aside(tab) == two_wires
}

test "a full browser says so until there's room, and still lists the wires that it had saved" {
  tab = open_page()
  run_to_the_end(tab)
  add_wire(tab, "Drift", "Tail")
  tab.set_storage_full(true)
  tab.click("Refit run 1")
  tab.type("Strength", "50")
  expect tab.count(css(".toast"), showing: "couldn't be saved") == 1
  expect set_aside(tab) == two_wires

  tab.set_storage_full(false)
  tab.type("Strength", "60")
  expect tab.count(css(".toast"), showing: "couldn't be saved") == 0
}

// In two tabs.

// The first cheetah has been run, and both boards have it with a second wire.
fn open_twins() -> (BrowserTab, BrowserTab) {
  first = open_page()
  run_to_the_end(first)
  add_wire(first, "Drift", "Tail")
  (first, open_page())
}

test "a wiring that another tab has changed is set aside by a Refit, a link or a reload" {
  (first, second) = open_twins()
  second.click("Cut Drift → Tail")
  match each("refit", "link", "reload") {
    "refit" => first.click("Refit run 1")
    "link" => first.visit("/?wires=size.speed.10.5")
    else => first.reload()
  }

  expect set_aside(first) == two_wires
  first.reload()
  expect set_aside(first) == two_wires
  first.click("Refit spare 1")
  expect wires_of(first) == ["Bearing → Steering", "Drift → Tail"]
}

test "a wiring that another tab has changed outlasts its own tab" {
  (first, second) = open_twins()
  second.click("Cut Drift → Tail")
  first.close()
  expect set_aside(second) == two_wires
}

test "a wiring that one tab has set aside stays there when another changes its own copy" {
  (first, second) = open_twins()
  first.click("Refit run 1")
  second.click("Cut Drift → Tail")
  expect set_aside(first) == two_wires
}

test "a link's Undo puts back the wiring that was saved last in any tab" {
  first = open_page()
  first.type("Strength", "50")
  open_page().type("Strength", "70")
  first.visit("/?wires=size.speed.10.5")
  expect set_aside(first) == "Bearing → Steering +70%, 0.10 s | Bearing → Steering +50%, 0.10 s"

  first.click("Undo")
  expect wires_of(first) == ["Bearing → Steering"] and first.value("Strength") == "70"
  expect set_aside(first) == "Bearing → Steering +50%, 0.10 s | Size → Speed +10%, 0.10 s"
}

test "Undo in one tab doesn't erase what has since been wired in another" {
  (own, linked) = (open_page(), open_page("/?wires=size.speed.100.5"))
  add_wire(own, "Drift", "Tail")
  own.close()
  linked.click("Undo")
  linked.reload()
  expect set_aside(linked).contains(two_wires)
}

test "wires that were saved while this tab was frozen are set aside too" {
  tab = open_page()
  tab.store(:local, "wiring", `"drift.tail.100.5"`, is_heard: false)
  tab.type("Strength", "50")
  expect text_of(tab, "#shelf .parts") == "Drift → Tail +100%, 0.10 s"
}

test "of two links that open at once, one is on the boards and the other is set aside" {
  var pair = Lagging()
  pair.tabs[0].visit("/?wires=size.speed.10.5")
  pair.tabs[1].visit("/?wires=size.speed.20.5")
  pair.catch_up()
  for tab in pair.tabs {
    tab.reload()
    expect tab.value("Strength") == "20" and set_aside(tab) == "Size → Speed +10%, 0.10 s"
    expect tab.count(css("#logbook tbody tr")) == 1
  }
}

test "a wire that's added while another tab is opening a link is set aside by the next Refit" {
  var pair = Lagging()
  add_wire(pair.tabs[0], "Drift", "Tail")
  pair.tabs[1].visit("/?wires=size.speed.20.5")
  if each(true, false) { pair.catch_up() }
  pair.tabs[0].click("Refit run 1")
  pair.catch_up()
  pair.tabs[0].reload()
  expect set_aside(pair.tabs[0]).contains(two_wires)
}

// At random. Each cheetah here has the one wire, so its strength says which it is.

type Move = tune | follow_link | refit_run | refit_spare | undo | run | reload | reopen

// Returns false if the page doesn't offer that move just now. `browser` is the one that the tab is
// in.
fn try_move(edit tab: BrowserTab, move: Move, strength: Int, browser: Str = "tab") -> Bool {
  match move {
    :tune => tab.type("Strength", "{strength}")
    :follow_link => tab.visit("/?wires=bearing.steering.{strength}.5")
    :refit_run => return try_click(tab, "Refit run 1")
    :refit_spare => return try_click(tab, "Refit spare 1")
    :undo => return try_click(tab, "Undo")
    :run => {
      tab.click(css(".launch button"))
      tab.click("Skip to the end")
    }
    :reload => tab.reload()
    :reopen => {
      tab.close()
      tab = open_page(browser: browser)
    }
  }

  true
}

test "in two tabs at random, what a player has wired is theirs until they change it by hand" {
  set_time_limit(240s)
  var dice = random.new(each(1, 2)), made = List<Text>(), taken = Set<Move>()
  moves = Move.all.filter(it => it != :reopen)
  tabs = [open_page(), open_page()]
  for turn in 0..200 {
    if turn >= 50 and taken.size == moves.size { break }
    var tab = copy tabs[dice.below(2)]
    move = moves[dice.below(moves.size)]

    // Twelve strengths can't overfill the logbook.
    (before, after) = (tab.value("Strength"), 10 + dice.below(12) * 10)
    if move == :tune and before == "{after}" { continue }
    if not try_move(edit tab, move, after) { continue }
    taken.add(move)
    if move == :tune { made = made.filter(it => it != before) + ["{after}"] }

    // The page either opens with each wiring, or lists it.
    listed = tab.texts(css(".parts"))
    for strength in made {
      expect tab.stored(:local, "wiring") == "\"bearing.steering.{strength}.5\""
        or listed.has("Bearing → Steering +{strength}%, 0.10 s")
    }
  }

  expect taken.size == moves.size
}

// What the player hasn't given up. `replaced` left a board by a link, a Refit or a reload, and
// `closed` was on a tab that has gone.
data Work { boards: List<Text>, replaced: List<Text> = [], closed: List<Text> = [] }

fn Work.follow(edit self, at: Int, move: Move, now: Str) {
  before = copy @boards[at]
  if now == before { return }
  match move {
    :tune => @closed.retain(it => it != before)
    :reopen => @closed.push(before)
    else => @replaced.push(before)
  }

  @replaced.retain(it => it != now)
  @closed.retain(it => it != now)
  @boards[at] = now
}

// The first cheetah is left out, since it has been run.
fn Work.unrun(self) -> List<Text> { (@boards + @replaced + @closed).filter(it => it != "100") }

test "in two tabs at random, however late they hear of each other, no unrun wiring is lost" {
  set_time_limit(300s)
  (seed, lag) = each((1, 1), (2, 3), (3, 6))
  var dice = random.new(seed), pair = Lagging(), taken = Set<Move>()
  var work = Work { boards: ["100", "100"] }

  // Work takes only the first cheetah as run, so no other may be.
  moves = Move.all.filter(it => it != :run)
  for turn in 0..200 {
    if turn >= 40 and taken.size == moves.size { break }
    at = dice.below(2)
    move = if dice.below(4) == 0 { Move.tune } else { moves[dice.below(moves.size)] }

    // A tab that's closed has to have heard the other first, which is the limit in README.md.
    if move == :reopen { pair.catch_up() }
    if not try_move(edit pair.tabs[at], move, 10 + dice.below(6) * 10, browser: browser_of(at)) {
      continue
    }

    taken.add(move)
    pair.collect(at)
    work.follow(at, move, pair.tabs[at].value("Strength"))
    if dice.below(lag) > 0 { continue }

    // The page either opens with each wiring, or lists it in both tabs.
    pair.catch_up()
    for tab in pair.tabs {
      listed = tab.texts(css("#shelf .parts"))
      for strength in work.unrun() {
        expect pair.stored.get("wiring") == "\"bearing.steering.{strength}.5\""
          or listed.count(it => it == "Bearing → Steering +{strength}%, 0.10 s") == 1
      }

      if lag == 1 {
        expect listed.all(it => work.unrun().any(kept => it.contains("+{kept}%")))
      }
    }
  }

  expect taken.size == moves.size
}
