// The workbench, where wires are added, tuned and cut.
import widgets/toasts
import ./replay
import ./rules/wiring { Route, Wire, Wiring, max_wires }

var chosen: Route? = none

pub live wiring = replay.shown.wiring

// The wire that the sliders tune. There's always one, unless the board is bare.
pub live selected =
  @wiring.wires.first_where(wire => wire.route == @chosen) else @wiring.wires.last()

pub fn select(route: Route) { @chosen = route }

// Joining two terminals again just selects their wire, and keeps its tuning.
pub fn join(route: Route) {
  if @wiring.on(route) is none { solder(Wire { route }) } else { select(route) }
}

pub fn solder(wire: Wire) {
  var changed = copy @wiring
  if not changed.connect(wire) {
    return toasts.show("The cheetah has room for {max_wires} wires. Cut one first.", kind: :warning)
  }

  select(wire.route)
  fit(changed)
}

pub fn cut(route: Route) {
  var changed = copy @wiring
  changed.cut(route)
  fit(changed)
}

pub fn fit(changed: Wiring) {
  if changed != @wiring { replay.line_up(changed) }
}
