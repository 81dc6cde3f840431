// A wiring as text, to save or to put in a link, such as "bearing.steering.100.5~drift.tail.-80.2".
// Any focus but Nearest goes first, and then Search if it's on, as in
// "locked_on~search~bearing.steering.100.5". So a blueprint from before either switch means Nearest
// with Search off.
import ./focus { Focus }
import ./sight { Signal }
import ./wiring { Delay, Motor, Route, Strength, Wire, Wiring, strength_step }

part blueprint_proofs

const search_word = "search"

// The same wires give the same text, in whatever order they were added.
pub fn write(wiring: Wiring) -> Text {
  spec spelled = in_order(wiring).map(spelling).join("~")
  claim result.bytes.ends_with(spelled)
  claim if wiring.focus == :nearest and not wiring.searches { result.bytes == spelled }

  wires = in_order(wiring).map(write_wire).join("~")
  rest = if wiring.searches { put_first(search_word, wires) } else { wires }
  if wiring.focus == :nearest { rest } else { put_first(wiring.focus.name, rest) }
}

fn put_first(word: Str, rest: Str) -> Text {
  if rest.is_empty() { word } else { "{word}~{rest}" }
}

fn in_order(wiring: Wiring) -> List<Wire> {
  wiring.wires.sorted_by(wire => (Int(wire.route.motor), Int(wire.route.signal)))
}

fn write_wire(wire: Wire) -> Text {
  "{wire.route.signal.name}.{wire.route.motor.name}.{wire.strength}.{wire.delay}"
}

// Gives none for anything that couldn't have been made on the board.
pub fn parse(text: Str) -> Wiring? {
  claim reads_plain_wires(text, result)

  (first, rest) = text.cut('~')
  focus = Focus.from_name(first) else return parse_after_focus(text)
  (try parse_after_focus(rest else "")).with_focus(focus)
}

fn parse_after_focus(text: Str) -> Wiring? {
  (first, rest) = text.cut('~')
  if first != search_word { return parse_wires(text) }
  (try parse_wires(rest else "")).with_search(true)
}

fn parse_wires(text: Str) -> Wiring? {
  // parse's claim is only about a blueprint with no switches. `reads_back` needs the same of the
  // wires that follow them.
  claim reads_plain_wires(text, result)
  claim if result is some(wiring) { wiring.focus == :nearest and not wiring.searches }

  var wiring = Wiring()
  if text.is_empty() { return wiring }
  for at, part in text.split('~').list() {
    invariant every meant: List<Wire> {
      if spells(text.parts('~'), meant) and fits_the_board(meant) { wiring.wires == meant[..at] }
    }

    wire = try parse_wire(part)
    if wiring.on(wire.route) is not none or not wiring.connect(wire) { return none }
  }

  wiring
}

fn parse_wire(text: Str) -> Wire? {
  claim every wire: Wire {
    if text.bytes == spelling(wire) and wire.strength % 10 == 0 { result == wire }
  }

  [signal, motor, strength, delay] = text.split('.').list() else return none
  percent = try Strength.of(try strength.to_int())
  if percent % strength_step != 0 { return none }
  Wire {
    route: Route { signal: try Signal.from_name(signal), motor: try Motor.from_name(motor) },
    strength: percent,
    delay: try Delay.of(try delay.to_int()),
  }
}

// A text of wires alone reads as just those wires, and means Nearest with Search off.
spec fn reads_plain_wires(text: Str, found: Wiring?) -> Bool {
  (if text.is_empty() { found == Wiring() }) and every meant: List<Wire> {
    if spells(text.parts('~'), meant) and fits_the_board(meant) {
      found?.wires == meant and found?.focus == :nearest and found?.searches == false
    }
  }
}

spec fn spelling(wire: Wire) -> [u8] {
  "{wire.route.signal.name}.{wire.route.motor.name}.{wire.strength}.{wire.delay}"
}

spec fn spells(parts: [[u8]], wires: [Wire]) -> Bool {
  parts.size == wires.size and every at in 0..wires.size { parts[at] == spelling(wires[at]) }
}

spec fn fits_the_board(wires: [Wire]) -> Bool {
  wires.size <= 6
    and (every wire in wires { wire.strength % 10 == 0 })
    and every later in 0..wires.size {
      every earlier in 0..later { wires[earlier].route != wires[later].route }
    }
}
