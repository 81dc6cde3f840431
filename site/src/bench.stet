// The workbench, where wires are added, tuned and cut.
import widgets/toasts
import ./replay
import ./rules/focus { Focus }
import ./rules/wiring { Route, Wire, Wiring, max_wires }
import ./saves

var chosen: Route? = none

pub live wiring = replay.shown.wiring

// The board mustn't get a copy of its own. A Hunt's claims tie its score to these wires.
tested claim @wiring == replay.shown.wiring

// The wire that the sliders tune. There's always one, unless the board is bare.
pub live selected =
  @wiring.wires.first_where(wire => wire.route == @chosen) else @wiring.wires.last()

pub fn select(route: Route) { @chosen = route }

// Joining two terminals again just selects their wire, and keeps its tuning.
pub fn join(route: Route) {
  if @wiring.on(route) is none { solder(Wire { route }) } else { select(route) }
}

pub fn solder(wire: Wire) {
  var changed = copy @wiring
  if not changed.connect(wire) {
    return toasts.show("The cheetah has room for {max_wires} wires. Cut one first.", kind: :warning)
  }

  select(wire.route)
  fit_by_hand(changed)
}

pub fn cut(route: Route) {
  var changed = copy @wiring
  changed.cut(route)
  fit_by_hand(changed)
}

pub fn set_focus(focus: Focus) {
  if focus != @wiring.focus { fit_by_hand(@wiring.with_focus(focus)) }
}

pub fn set_search(is_on: Bool) {
  if is_on != @wiring.searches { fit_by_hand(@wiring.with_search(is_on)) }
}

// An Undo that's still on offer would throw this change away too, so it's withdrawn.
fn fit_by_hand(changed: Wiring) {
  swap_in.stop()
  fit(changed, is_by_hand: true)
}

fn fit(changed: Wiring, is_by_hand: Bool = false) {
  if changed == @wiring { return }
  replay.line_up(changed)
  saves.save(changed, is_by_hand)
}

// Replaces all the wires, and offers the old ones back.
pub action swap_in(other: Wiring, notice: Text) {
  restart if running

  before = copy @wiring
  fit(other)
  if await toasts.show_with_button(notice, "Undo") { fit(before) }
}
