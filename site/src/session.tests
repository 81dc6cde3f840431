// A player's session at random, checked after every step against a plain account of it.
import random
import test_tabs { BrowserTab, css }
import ./player { add_wire, logbook_column, open_page, text_of, watch_heat, wires_of }
import ./rules/focus { Focus }
import ./rules/gazelles { Gazelle }
import ./rules/heat { Heat }
import ./rules/helpers { wire, wired }
import ./rules/herd { Herd }
import ./rules/wiring { Wire }

with test_tabs

// With so few to choose from, a session often comes back to a wiring.
const stock = [
  wire(:bearing, :steering, 100),
  wire(:drift, :steering, 100),
  wire(:drift, :steering, 140),
  wire(:drift, :tail, 150),
]

type Step =
  | solder
  | cut
  | focus
  | search
  | release
  | finish
  | watch
  | refit
  | refit_and_undo
  | reload

type Stage = at_marks | running | finished

data Account {
  wires: List<Wire> = [stock[0]],
  focus: Focus = :nearest,
  searches: Bool = false,
  stage: Stage = :at_marks,
  logged: List<Build> = [],
}

data Build { wires: List<Wire>, focus: Focus, searches: Bool }

fn Account.build(self) -> Build { Build { wires: @wires, focus: @focus, searches: @searches } }

fn Account.rewire(edit self, wires: List<Wire>) {
  @wires = wires.sorted_by(it => it.route.label())
  @stage = :at_marks
}

// Returns false if the page doesn't offer that step just now.
fn Account.try_step(edit self, tab: BrowserTab, step: Step, choice: Int) -> Bool {
  picked = stock[choice % stock.size]
  others = @wires.filter(it => it.route != picked.route)
  match step {
    :solder => {
      add_wire(tab, picked.route.signal.label, picked.route.motor.label)
      tab.type("Strength", "{picked.strength}")
      if not @wires.has(picked) { @rewire(others + [picked]) }
    }
    :cut => {
      if others == @wires { return false }
      tab.click(css(".wires button", text: picked.route.label()))
      tab.click("Cut {picked.route.label()}")
      @rewire(others)
    }
    :focus => {
      focus = Focus.all[choice % 3]
      tab.click(css("#focus button", text: focus.label))
      if focus != @focus { (@focus, @stage) = (focus, :at_marks) }
    }
    :search => {
      tab.click("Search")
      (@searches, @stage) = (not @searches, :at_marks)
    }
    :release => {
      tab.click(css(".launch button"))
      if @stage == :at_marks { @stage = :running }
    }
    :finish => {
      if @stage == :at_marks { tab.click("Release the cheetah") }
      tab.click("Skip to the end")
      @stage = :finished
      if not @logged.has(@build()) { @logged.push(@build()) }
    }
    :watch => watch_heat(tab, Gazelle.all[choice % 6].label)
    :refit | :refit_and_undo => {
      at = @logged.find_last_where(it => it != @build()) else return false
      tab.click("Refit run {at + 1}")
      if step == :refit_and_undo { tab.click("Undo") }
      if step == :refit {
        (@wires, @focus, @searches) = (@logged[at].wires, @logged[at].focus, @logged[at].searches)
      }

      @stage = :at_marks
    }
    :reload => {
      tab.reload()
      @stage = :at_marks
    }
  }

  true
}

// This goes by the distances in each chase, and not by Hunt's score.
fn tags_of(build: Build) -> Int {
  wiring = wired(build.wires).with_search(build.searches)
  Gazelle.all.count(it => Heat.played_out(it, wiring).frames.any(frame => frame.gap() <= 1.0))
}

fn herd_tags_of(build: Build) -> Int {
  wiring = wired(build.wires).with_focus(build.focus).with_search(build.searches)
  frames = Herd.played_out(wiring).frames
  Gazelle.all.count(
    gazelle => frames.any(it => it.members[Int(gazelle)].facing(it.cheetah).gap() <= 1.0)
  )
}

test "the score and the logbook always belong to the wires on the board" {
  set_time_limit(240s)
  var dice = random.new(each(1, 2)), account = Account {}, taken = Set<Step>()
  tab = open_page()
  for turn in 0..200 {
    if turn >= 60 and taken.size == Step.all.size and account.logged.size >= 3 { break }
    step = Step.all[dice.below(Step.all.size)]
    if not account.try_step(tab, step, dice.below(12)) { continue }
    taken.add(step)

    expect wires_of(tab).sorted() == account.wires.map(it => it.route.label())
    tags = if account.stage == :finished { tags_of(account.build()) } else { 0 }
    expect text_of(tab, "#score") == "{tags} of 6 tagged"
    expect logbook_column(tab, "Heats") == account.logged.reversed().map(it => "{tags_of(it)}")
    expect text_of(tab, "#focus [aria-pressed=true]") == account.focus.label
    expect tab.is_checked("Search") == account.searches
    expect logbook_column(tab, "Herd") == account.logged.reversed().map(it => "{herd_tags_of(it)}")
  }

  expect taken.size == Step.all.size and account.logged.size >= 3
}
