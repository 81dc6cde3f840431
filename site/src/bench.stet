// The workbench, where wires are added, tuned and cut.
import router
import storage
import widgets/toasts
import ./history
import ./replay
import ./rules/blueprint
import ./rules/focus { Focus }
import ./rules/shelf { Save, hold_on, spares_on }
import ./rules/wiring { Route, Wire, Wiring, max_wires }
import ./stored_shelf { stored_shelf }

var chosen: Route? = none

// The wiring that was saved last in any tab, which the page opens with.
live saved = storage.slot("wiring", blueprint.write(Wiring.straight_aim()))
live latest = if @saved.found is some(text) { blueprint.parse(text) } else { none }

// This tab's own wiring, which it remembers across a link or a reload. It's none while nothing has
// been saved, since nobody has worked on the first cheetah.
var held = if @latest is none { none } else { Storage.get(:session, "board") }

live shelf = stored_shelf(on.outside_change: hear_other_tab())

pub live spares = {
  current = if @shelf.has_failed { @held } else { @latest.map(blueprint.write) }
  spares_on(@shelf.kept, current)
}

pub live wiring = replay.shown.wiring

// The board mustn't get a copy of its own. A Hunt's claims tie its score to these wires.
tested claim @wiring == replay.shown.wiring

// The wire that the sliders tune. There's always one, unless the board is bare.
pub live selected =
  @wiring.wires.first_where(wire => wire.route == @chosen) else @wiring.wires.last()

pub fn select(route: Route) { @chosen = route }

// Joining two terminals again just selects their wire, and keeps its tuning.
pub fn join(route: Route) {
  if @wiring.on(route) is none { solder(Wire { route }) } else { select(route) }
}

pub fn solder(wire: Wire) {
  var changed = copy @wiring
  if not changed.connect(wire) {
    return toasts.show("The cheetah has room for {max_wires} wires. Cut one first.", kind: :warning)
  }

  select(wire.route)
  fit_by_hand(changed)
}

pub fn cut(route: Route) {
  var changed = copy @wiring
  changed.cut(route)
  fit_by_hand(changed)
}

pub fn set_focus(focus: Focus) {
  if focus != @wiring.focus { fit_by_hand(@wiring.with_focus(focus)) }
}

pub fn set_search(is_on: Bool) {
  if is_on != @wiring.searches { fit_by_hand(@wiring.with_search(is_on)) }
}

// An Undo that's still on offer would throw this change away too, so it's withdrawn.
fn fit_by_hand(changed: Wiring) {
  swap_in.stop()
  fit(changed, is_by_hand: true)
}

fn fit(changed: Wiring, is_by_hand: Bool = false) {
  if changed == @wiring { return }
  replay.line_up(changed)
  shelve(is_by_hand: is_by_hand)
  if not @shelf.has_failed { @saved.set(blueprint.write(changed)) }
}

// Keeps the wiring that's now on this board, and any that it takes the place of.
fn shelve(is_by_hand: Bool = false) {
  @saved.read_again()
  fitted = blueprint.write(@wiring)
  save = Save {
    on_board: fitted,
    was_on_board: @held,
    is_by_hand,
    saved_over: @latest.map(blueprint.write),
    logged: history.book.entries.map(it => it.blueprint),
  }

  @shelf.apply(save.restock(@shelf.kept))
  _ = Storage.set(:session, "board", fitted)
  @held = fitted
}

fn hear_other_tab() {
  logged = history.book.entries.map(it => it.blueprint)
  if hold_on(@held else return, logged, @shelf.kept) is some(restock) { @shelf.apply(restock) }
}

// Replaces all the wires, and offers the old ones back.
pub action swap_in(other: Wiring, notice: Text) {
  restart if running

  before = copy @wiring
  fit(other)
  if await toasts.show_with_button(notice, "Undo") { fit(before) }
}

task open_up {
  replay.line_up(@latest else Wiring.straight_aim())
  if router.query("wires") is some(link) { follow(link) }

  // With a link or without, the tab may have had other wires before this page was loaded.
  if @latest is not none { shelve() }
}

fn follow(link: Str) {
  // With the link left in the address, a reload would undo the player's changes to it.
  router.replace("/")
  match blueprint.parse(link) {
    some(shared) => swap_in(shared, "This cheetah was wired by whoever sent you the link.")
    none => toasts.show("The wiring in that link couldn't be read.", kind: :warning)
  }
}
