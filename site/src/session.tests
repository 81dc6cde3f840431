// A player's session at random, checked after every step against a plain account of it.
import random
import test_tabs { BrowserTab, css }
import ./player { add_wire, open_page, text_of, watch_heat, wires_of }
import ./rules/chase { Chase }
import ./rules/gazelles { Gazelle }
import ./rules/helpers { wire, wired }
import ./rules/wiring { Wire }

with test_tabs

// With so few to choose from, a session often comes back to a wiring.
const spares = [
  wire(:bearing, :steering, 100),
  wire(:drift, :steering, 100),
  wire(:drift, :steering, 140),
  wire(:drift, :tail, 150),
]

type Step = solder | cut | release | finish | watch | refit | refit_and_undo | reload
type Stage = at_marks | running | finished

data Account {
  wires: List<Wire> = [spares[0]],
  stage: Stage = :at_marks,
  logged: List<List<Wire>> = [],
}

fn Account.rewire(edit self, wires: List<Wire>) {
  @wires = wires.sorted_by(it => it.route.label())
  @stage = :at_marks
}

// Returns false if the page doesn't offer that step just now.
fn Account.try_step(edit self, tab: BrowserTab, step: Step, choice: Int) -> Bool {
  spare = spares[choice % spares.size]
  others = @wires.filter(it => it.route != spare.route)
  match step {
    :solder => {
      add_wire(tab, spare.route.signal.label, spare.route.motor.label)
      tab.type("Strength", "{spare.strength}")
      if not @wires.has(spare) { @rewire(others + [spare]) }
    }
    :cut => {
      if others == @wires { return false }
      tab.click(css(".wires button", text: spare.route.label()))
      tab.click("Cut {spare.route.label()}")
      @rewire(others)
    }
    :release => {
      tab.click(css(".launch button"))
      if @stage == :at_marks { @stage = :running }
    }
    :finish => {
      if @stage == :at_marks { tab.click("Release the cheetah") }
      tab.click("Skip to the end")
      @stage = :finished
      if not @logged.has(@wires) { @logged.push(@wires) }
    }
    :watch => watch_heat(tab, Gazelle.all[choice % 6].label)
    :refit | :refit_and_undo => {
      at = @logged.find_last_where(it => it != @wires) else return false
      tab.click("Refit run {at + 1}")
      if step == :refit_and_undo { tab.click("Undo") }
      @rewire(if step == :refit { @logged[at] } else { @wires })
    }
    :reload => {
      tab.reload()
      @stage = :at_marks
    }
  }

  true
}

// This goes by the distances in each chase, and not by Hunt's score.
fn tags_of(wires: [Wire]) -> Int {
  Gazelle.all.count(
    it => Chase.played_out(it, wired(wires)).frames.any(frame => frame.gap() <= 1.0)
  )
}

test "the score and the logbook always belong to the wires on the board" {
  set_time_limit(120s)
  var dice = random.new(each(1, 2)), account = Account {}, taken = Set<Step>()
  tab = open_page()
  for _ in 0..60 {
    step = Step.all[dice.below(Step.all.size)]
    if not account.try_step(tab, step, dice.below(12)) { continue }
    taken.add(step)

    expect wires_of(tab).sorted() == account.wires.map(it => it.route.label())
    tags = if account.stage == :finished { tags_of(account.wires) } else { 0 }
    expect text_of(tab, "#score") == "{tags} of 6 tagged"
    expect tab.texts(css("#logbook td:nth-child(3)"))
      == account.logged.reversed().map(it => "{tags_of(it)}")
  }

  expect taken.size == Step.all.size and account.logged.size >= 3
}
