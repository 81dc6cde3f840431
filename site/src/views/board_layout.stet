// Where things are on the wiring board, in the units of its drawing.
import ../rules/sight { Signal }
import ../rules/vector { Vector }
import ../rules/wiring { Motor, Route }

pub const width = 360.0
pub const height = 230.0
pub const terminal_width = 100.0

pub type Terminal = eye(Signal) | motor(Motor)

pub const terminals =
  Signal.all.map(it => Terminal.eye(it)) + Motor.all.map(it => Terminal.motor(it))

pub fn Terminal.label(self) -> Text {
  match self {
    :eye(signal) => signal.label
    :motor(motor) => motor.label
  }
}

// Where its wires plug in.
pub fn Terminal.socket(self) -> Vector {
  match self {
    :eye(signal) => Vector { x: terminal_width, y: 23.0 + 46.0 * F64(Int(signal)) }
    :motor(motor) => Vector { x: width - terminal_width, y: 40.0 + 75.0 * F64(Int(motor)) }
  }
}

// The terminal that a wire dropped here would plug into.
pub fn terminal_at(place: Vector) -> Terminal? {
  terminals.first_where(terminal => {
    socket = terminal.socket()
    outward = if terminal is :eye(_) { socket.x - place.x } else { place.x - socket.x }
    -20.0 <= outward <= terminal_width and (place.y - socket.y).abs() <= 23.0
  })
}

// A wire can be run from either end, but it has to join an eye to a motor.
pub fn route_between(first: Terminal, second: Terminal) -> Route? {
  match (first, second) {
    (:eye(signal), :motor(motor)) | (:motor(motor), :eye(signal)) => Route { signal, motor }
    else => none
  }
}

// A wire's S-shaped curve.
pub data Curve { from: Vector, to: Vector }

pub fn Curve.of_route(route: Route) -> Curve {
  Curve { from: Terminal.eye(route.signal).socket(), to: Terminal.motor(route.motor).socket() }
}

pub fn Curve.path(self) -> Text {
  middle = (@from.x + @to.x) / 2.0
  "M{@from.x} {@from.y}C{middle} {@from.y} {middle} {@to.y} {@to.x} {@to.y}"
}

// The point that's `share` of the way along that path.
pub fn Curve.point(self, share: F64) -> Vector {
  rest = 1.0 - share
  across = 1.5 * share * rest + share * share * share
  down = share * share * (3.0 - 2.0 * share)
  Vector { x: @from.x + (@to.x - @from.x) * across, y: @from.y + (@to.y - @from.y) * down }
}
