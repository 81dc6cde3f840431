// The workbench, where wires are added, tuned and cut.
import router
import storage
import widgets/toasts
import ./history
import ./replay
import ./rules/blueprint
import ./rules/focus { Focus }
import ./rules/shelf { Shelf }
import ./rules/wiring { Route, Wire, Wiring, max_wires }

var chosen: Route? = none

live saved = storage.slot("wiring", blueprint.write(Wiring.straight_aim()))
live shelf = storage.slot("shelf", Shelf())

pub live spares = @shelf.value.blueprints.filter_map(it => blueprint.parse(it))

pub live wiring = replay.shown.wiring

// The board mustn't get a copy of its own. A Hunt's claims tie its score to these wires.
tested claim @wiring == replay.shown.wiring

// The wire that the sliders tune. There's always one, unless the board is bare.
pub live selected =
  @wiring.wires.first_where(wire => wire.route == @chosen) else @wiring.wires.last()

pub fn select(route: Route) { @chosen = route }

// Joining two terminals again just selects their wire, and keeps its tuning.
pub fn join(route: Route) {
  if @wiring.on(route) is none { solder(Wire { route }) } else { select(route) }
}

pub fn solder(wire: Wire) {
  var changed = copy @wiring
  if not changed.connect(wire) {
    return toasts.show("The cheetah has room for {max_wires} wires. Cut one first.", kind: :warning)
  }

  select(wire.route)
  fit_by_hand(changed)
}

pub fn cut(route: Route) {
  var changed = copy @wiring
  changed.cut(route)
  fit_by_hand(changed)
}

pub fn set_focus(focus: Focus) {
  if focus != @wiring.focus { fit_by_hand(@wiring.with_focus(focus)) }
}

pub fn set_search(is_on: Bool) {
  if is_on != @wiring.searches { fit_by_hand(@wiring.with_search(is_on)) }
}

// An Undo that's still on offer would throw this change away too, so it's withdrawn.
fn fit_by_hand(changed: Wiring) {
  swap_in.stop()
  fit(changed, edited: blueprint.write(@wiring))
}

// `edited` is the blueprint that the player changed by hand to get these wires, if they did.
fn fit(changed: Wiring, edited: Text? = none) {
  if changed == @wiring { return }
  replay.line_up(changed)
  save(blueprint.write(changed), edited)
}

// What's saved over may be another tab's work, and not what was on this board. It's set aside
// unless it's what the player was editing, or the logbook has it.
fn save(fitted: Text, edited: Text?) {
  @saved.read_again()
  replaced = @saved.found
  var accounted_for = history.book.entries.map(it => it.blueprint) + [fitted]
  if edited is some(earlier) { accounted_for.push(earlier) }
  @shelf.change(it => it.restock(replaced, accounted_for))
  if not @shelf.has_failed { @saved.set(fitted) }
}

// Replaces all the wires, and offers the old ones back.
pub action swap_in(other: Wiring, notice: Text) {
  restart if running

  before = copy @wiring
  fit(other)
  if await toasts.show_with_button(notice, "Undo") { fit(before) }
}

task open_up {
  replay.line_up(blueprint.parse(@saved.value) else Wiring.straight_aim())
  link = router.query("wires") else return

  // With the link left in the address, a reload would undo the player's changes to it.
  router.replace("/")
  match blueprint.parse(link) {
    some(shared) => swap_in(shared, "This cheetah was wired by whoever sent you the link.")
    none => toasts.show("The wiring in that link couldn't be read.", kind: :warning)
  }
}
