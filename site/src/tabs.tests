// Several tabs at once, none of which may lose another's wiring.
import random
import test_tabs { BrowserTab, css }
import ./player {
  add_wire, open_page, open_with_saved, run_to_the_end, text_of, try_click, wires_of,
}

with test_tabs

const two_wires = "Bearing → Steering +100%, 0.10 s | Drift → Tail +100%, 0.10 s"

fn set_aside(tab: BrowserTab) -> Text { text_of(tab, "#shelf .parts small") }

// The first cheetah has been run, and both boards have it with a second wire.
fn open_twins() -> (BrowserTab, BrowserTab) {
  first = open_page()
  run_to_the_end(first)
  add_wire(first, "Drift", "Tail")
  (first, open_page())
}

test "a wiring that another tab has changed is set aside by a Refit, a link or a reload" {
  (first, second) = open_twins()
  second.click("Cut Drift → Tail")
  match each("refit", "link", "reload") {
    "refit" => first.click("Refit run 1")
    "link" => first.visit("/?wires=size.speed.10.5")
    else => first.reload()
  }

  expect set_aside(first) == two_wires
  first.reload()
  expect set_aside(first) == two_wires
  first.click("Refit spare 1")
  expect wires_of(first) == ["Bearing → Steering", "Drift → Tail"]
}

test "a wiring that another tab has changed outlasts its own tab" {
  (first, second) = open_twins()
  second.click("Cut Drift → Tail")
  first.close()
  expect set_aside(second) == two_wires
}

test "a wiring that one tab has set aside stays there when another changes its own copy" {
  (first, second) = open_twins()
  first.click("Refit run 1")
  second.click("Cut Drift → Tail")
  expect set_aside(first) == two_wires
}

test "with one tab, changes by hand set nothing aside, even on a later visit" {
  tab = open_page()
  run_to_the_end(tab)
  for strength in 11..=20 { tab.type("Strength", "{strength * 10}") }
  add_wire(tab, "Drift", "Tail")
  tab.click("Search")
  expect set_aside(tab) == ""

  tab.reload()
  tab.type("Delay", "9")
  tab.close()
  later = open_page()
  later.type("Delay", "10")
  expect set_aside(later) == "" and wires_of(later).size == 2
}

// Each of a browser's tabs works on its own copy of what's stored, and a busy one hears late of the
// others' writes. So these two tabs are in separate browsers, and hear only at `catch_up`.
data Lagging { tabs: List<BrowserTab>, copies: List<Map<Text, Text>>, stored: Map<Text, Text> }

fn browser_of(at: Int) -> Text { "copy {at}" }

// The first cheetah has been run, and is on both boards.
fn Lagging.new() -> Lagging {
  tabs = List.filled_by(2, at => open_page(browser: browser_of(at)))
  var pair = Lagging { tabs, copies: [Map(), Map()], stored: Map() }
  run_to_the_end(pair.tabs[0])
  pair.catch_up()
  pair
}

fn differences(one: Map<Text, Text>, other: Map<Text, Text>) -> List<Text> {
  (one.keys() + other.keys().filter(it => not one.has(it))).filter(
    it => one.get(it) != other.get(it)
  )
}

// Takes in what a tab has written. The last write to a key wins.
fn Lagging.collect(edit self, at: Int) {
  tab = copy @tabs[at]
  now = Map.of(tab.stored_keys(:local), key => (copy key, tab.stored(:local, key) else ""))
  for key in differences(@copies[at], now) {
    if now.get(key) is some(text) { @stored[key] = text } else { _ = @stored.swap_remove(key) }
  }

  @copies[at] = now
}

// A tab may write again at what it hears, but the two have to settle.
fn Lagging.catch_up(edit self) {
  for at in 0..2 { @collect(at) }
  for turn in 0..8 {
    at = turn % 2
    unheard = differences(@copies[at], @stored)
    if unheard.is_empty() { continue }
    for key in unheard.sorted() {
      @tabs[at].store(:local, key, @stored.get(key).map(it => it[..]))
    }

    @copies[at] = @stored
    @collect(at)
  }

  expect @copies.all(it => differences(it, @stored).is_empty())
}

test "of two links that open at once, one is on the boards and the other is set aside" {
  var pair = Lagging()
  pair.tabs[0].visit("/?wires=size.speed.10.5")
  pair.tabs[1].visit("/?wires=size.speed.20.5")
  pair.catch_up()
  for tab in pair.tabs {
    tab.reload()
    expect tab.value("Strength") == "20" and set_aside(tab) == "Size → Speed +10%, 0.10 s"
    expect tab.count(css("#logbook tbody tr")) == 1
  }
}

test "a wire that's added while another tab is opening a link is set aside by the next Refit" {
  var pair = Lagging()
  add_wire(pair.tabs[0], "Drift", "Tail")
  pair.tabs[1].visit("/?wires=size.speed.20.5")
  if each(true, false) { pair.catch_up() }
  pair.tabs[0].click("Refit run 1")
  pair.catch_up()
  pair.tabs[0].reload()
  expect set_aside(pair.tabs[0]).contains(two_wires)
}

type Move = tune | follow_link | refit_run | refit_spare | undo | reload | reopen

// What the player hasn't given up. Each cheetah has the one wire, so its strength says which it is.
// `replaced` left a board by a link, a Refit or a reload, and `closed` was on a tab that has gone.
data Work { boards: List<Text>, replaced: List<Text> = [], closed: List<Text> = [] }

fn Work.follow(edit self, at: Int, move: Move, now: Str) {
  before = copy @boards[at]
  if now == before { return }
  match move {
    :tune => @closed.retain(it => it != before)
    :reopen => @closed.push(before)
    else => @replaced.push(before)
  }

  @replaced.retain(it => it != now)
  @closed.retain(it => it != now)
  @boards[at] = now
}

// The first cheetah is left out, since it has been run.
fn Work.unrun(self) -> List<Text> { (@boards + @replaced + @closed).filter(it => it != "100") }

// Returns false if the page doesn't offer that move just now.
fn Lagging.try_move(edit self, at: Int, move: Move, strength: Int) -> Bool {
  tab = copy @tabs[at]
  match move {
    :tune => tab.type("Strength", "{strength}")
    :follow_link => tab.visit("/?wires=bearing.steering.{strength}.5")
    :refit_run => return try_click(tab, "Refit run 1")
    :refit_spare => return try_click(tab, "Refit spare 1")
    :undo => return try_click(tab, "Undo")
    :reload => tab.reload()
    :reopen => {
      tab.close()
      @tabs[at] = open_page(browser: browser_of(at))
    }
  }

  true
}

test "in two tabs at random, however late they hear of each other, no unrun wiring is lost" {
  set_time_limit(300s)
  (seed, lag) = each((1, 1), (2, 3), (3, 6))
  var dice = random.new(seed), pair = Lagging(), taken = Set<Move>()
  var work = Work { boards: ["100", "100"] }
  for turn in 0..200 {
    if turn >= 40 and taken.size == Move.all.size { break }
    at = dice.below(2)
    move = if dice.below(4) == 0 { Move.tune } else { Move.all[dice.below(Move.all.size)] }

    // A tab that's closed has to have heard the other first, which is the limit in README.md.
    if move == :reopen { pair.catch_up() }
    if not pair.try_move(at, move, 10 + dice.below(6) * 10) { continue }
    taken.add(move)
    pair.collect(at)
    work.follow(at, move, pair.tabs[at].value("Strength"))
    if dice.below(lag) > 0 { continue }

    // The page either opens with each wiring, or lists it in both tabs.
    pair.catch_up()
    for tab in pair.tabs {
      listed = tab.texts(css("#shelf .parts"))
      for strength in work.unrun() {
        expect pair.stored.get("wiring") == "\"bearing.steering.{strength}.5\""
          or listed.count(it => it == "Bearing → Steering +{strength}%, 0.10 s") == 1
      }

      if lag == 1 {
        expect listed.all(it => work.unrun().any(kept => it.contains("+{kept}%")))
      }
    }
  }

  expect taken.size == Move.all.size
}

test "a saved shelf lists all but the wiring on the board, oldest first, even once that's tuned" {
  tab = open_with_saved([
    ("wiring", `"size.speed.30.5"`),
    ("shelf/fitted/size.speed.20.5", "1"),
    ("shelf/replaced/size.speed.10.5", "2"),
    ("shelf/fitted/size.speed.30.5", "3"),
  ])
  expect wires_of(tab) == ["Size → Speed"] and tab.value("Strength") == "30"

  listed = "Size → Speed +20%, 0.10 s | Size → Speed +10%, 0.10 s"
  expect set_aside(tab) == listed
  tab.type("Strength", "40")
  expect set_aside(tab) == listed
}

test "a link's Undo puts back the wiring that was saved last in any tab" {
  first = open_page()
  first.type("Strength", "50")
  open_page().type("Strength", "70")
  first.visit("/?wires=size.speed.10.5")
  expect set_aside(first) == "Bearing → Steering +70%, 0.10 s | Bearing → Steering +50%, 0.10 s"

  first.click("Undo")
  expect wires_of(first) == ["Bearing → Steering"] and first.value("Strength") == "70"
  expect set_aside(first) == "Bearing → Steering +50%, 0.10 s | Size → Speed +10%, 0.10 s"
}
