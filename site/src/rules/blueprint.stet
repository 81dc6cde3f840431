// A wiring as text, to save or to put in a link, such as "bearing.steering.100.5~drift.tail.-80.2".
import ./sight { Signal }
import ./wiring { Delay, Motor, Route, Strength, Wire, Wiring, strength_step }

// The same wires give the same text, in whatever order they were added.
pub fn write(wiring: Wiring) -> Text {
  in_order = wiring.wires.sorted_by(wire => (Int(wire.route.motor), Int(wire.route.signal)))
  in_order.map(write_wire).join("~")
}

fn write_wire(wire: Wire) -> Text {
  "{wire.route.signal.name}.{wire.route.motor.name}.{wire.strength}.{wire.delay}"
}

// Gives none for anything that couldn't have been made on the board.
pub fn parse(text: Str) -> Wiring? {
  var wiring = Wiring()
  if text.is_empty() { return wiring }
  for part in text.split('~') {
    wire = try parse_wire(part)
    if wiring.on(wire.route) is not none or not wiring.connect(wire) { return none }
  }

  wiring
}

fn parse_wire(text: Str) -> Wire? {
  [signal, motor, strength, delay] = text.split('.').list() else return none
  percent = try Strength.of(try strength.to_int())
  if percent % strength_step != 0 { return none }
  Wire {
    route: Route { signal: try Signal.from_name(signal), motor: try Motor.from_name(motor) },
    strength: percent,
    delay: try Delay.of(try delay.to_int()),
  }
}
