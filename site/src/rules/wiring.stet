// The wires that a player runs from the cheetah's eyes to its motors. With two switches, they're
// all the brain it has.
import ./focus { Focus }
import ./search { her_side, search_speed, search_steering }
import ./side { Side }
import ./sight { Level, Signal, Signals, full_level }
import ./ticks { ticks_in }

pub table Motor | label: Str {
  steering      | "Steering"
  tail          | "Tail"
  speed         | "Speed"
}

pub const max_wires = 6

// In percent. A negative strength reverses the signal.
pub const max_strength = 200
pub const strength_step = 10
pub type Strength = Int where -max_strength <= it <= max_strength

// In ticks. No wire is instant.
pub const min_delay = 2
pub const max_delay = 20
pub type Delay = Int where min_delay <= it <= max_delay

const plain_patience = ticks_in(1.2s)
const searching_patience = ticks_in(3s)

pub data Route { signal: Signal, motor: Motor }
pub data Wire { key route: Route, strength: Strength = 100, delay: Delay = 5 }

pub fn Route.label(self) -> Text { "{@signal.label} → {@motor.label}" }

// What went into the wire `age` ticks ago. `seen` has the signals of each tick up to now.
pub fn Wire.carried(self, seen: [Signals], age: Size) -> Int {
  if seen.size <= age { return 0 }
  seen[seen.size - 1 - age].level(@route.signal) * @strength / 100
}

// What is coming out of its far end.
pub fn Wire.output(self, seen: [Signals]) -> Int { @carried(seen, @delay) }

// `focus` chooses which gazelle of a herd the wires are told about, and `searches` is the Search
// switch.
pub type Wiring {
  pub readonly wires: List<Wire> = [],
  pub readonly focus: Focus = :nearest,
  pub readonly searches: Bool = false,
}
  claim @wires.size <= max_wires
  claim every later in 0..@wires.size {
    every earlier in 0..later { @wires[earlier].route != @wires[later].route }
  }

pub fn Wiring.new() -> Wiring { Wiring {} }

// The cheetah that a player starts with, which aims straight at its prey.
pub fn Wiring.straight_aim() -> Wiring {
  Wiring { wires: [Wire { route: Route { signal: :bearing, motor: :steering } }] }
}

pub fn Wiring.with_focus(self, focus: Focus) -> Wiring { Wiring { ..self, focus } }
pub fn Wiring.with_search(self, searches: Bool) -> Wiring { Wiring { ..self, searches } }

// It gives up after this many ticks with nobody to watch.
pub fn Wiring.patience(self) -> Size {
  if @searches { searching_patience } else { plain_patience }
}

pub fn Wiring.on(self, route: Route) -> Wire? { @wires.first_where(wire => wire.route == route) }

// Adds the wire, or replaces the one on its route. Returns false if there's no room for it.
pub fn Wiring.connect(edit self, wire: Wire) -> Bool {
  claim result == (old @wires.size < max_wires or old @wires.any(it => it.route == wire.route))
  claim if result { @wires.has(wire) } else { identical(self, old self) }
  claim every other in old @wires { other.route == wire.route or @wires.has(other) }
  claim every other in @wires { other == wire or (old @wires).has(other) }
  claim @focus == old @focus and @searches == old @searches

  if @wires.find_where(other => other.route == wire.route) is some(at) {
    @wires[at] = wire
    return true
  }

  if @wires.size == max_wires { return false }
  @wires.push(wire)
  true
}

pub fn Wiring.cut(edit self, route: Route) {
  claim every wire in @wires { wire.route != route and (old @wires).has(wire) }
  claim every wire in old @wires { wire.route == route or @wires.has(wire) }
  claim @focus == old @focus and @searches == old @searches

  at = @wires.find_where(wire => wire.route == route) else return
  _ = @wires.remove(at)
}

// What the motors are told. At zero the cheetah runs straight on at its cruising pace.
pub data Orders { steering: Level = 0, tail: Level = 0, speed: Level = 0 }

pub fn Orders.level(self, motor: Motor) -> Level {
  match motor {
    :steering => @steering
    :tail => @tail
    :speed => @speed
  }
}

// As the manual has it: a wire multiplies its signal by its strength, and delivers it after its
// delay. Wires to one motor add up.
spec fn delivered(wires: [Wire], motor: Motor, seen: [Signals]) -> Int {
  wires.sum(wire => delivered_by(wire, motor, seen)).clamp(-1000, 1000)
}

spec fn delivered_by(wire: Wire, motor: Motor, seen: [Signals]) -> Int {
  sent = seen.size - 1 - wire.delay
  if wire.route.motor != motor or sent < 0 { return 0 }
  seen[sent].level(wire.route.signal) * wire.strength / 100
}

// A blueprint sorts the wires, so a link or a refit must drive the motors as the board did.
pub proof fn order_of_wires_is_ignored(one: Wiring, other: Wiring, seen: [Signals]) {
  require is_permutation(one.wires, other.wires) and one.searches == other.searches

  claim one.orders(seen) == other.orders(seen)
}

// The way that it's turning, if it's searching at the last of these ticks.
pub fn Wiring.search(self, seen: [Signals]) -> Side? {
  claim (result is not none)
    == (@searches and seen.size > 0 and not seen[seen.size - 1].is_watching)
  claim if result is some(side) { side == her_side(seen) }

  if @searches and seen.last() is some(now) and not now.is_watching { her_side(seen) } else { none }
}

// A search takes Steering and Speed from their wires, and leaves the tail to its own.
pub fn Wiring.orders(self, seen: [Signals]) -> Orders {
  claim result.tail == delivered(@wires, :tail, seen)
  claim (result.steering, result.speed) == match @search(seen) {
    some(:left) => (-1000, -500)
    some(:right) => (1000, -500)
    none => (delivered(@wires, :steering, seen), delivered(@wires, :speed, seen))
  }

  wired = @deliveries(seen)
  side = @search(seen) else return wired
  Orders { ..wired, steering: search_steering(side), speed: search_speed }
}

pub fn Wiring.deliveries(self, seen: [Signals]) -> Orders {
  // Once the last thing seen has left the longest wire, the wires deliver nothing.
  spec is_dark = every at in max(0, seen.size - 1 - max_delay)..seen.size { seen[at] == Signals {} }
  claim if is_dark { result == Orders {} }
  claim result.steering == delivered(@wires, :steering, seen)
  claim result.tail == delivered(@wires, :tail, seen)
  claim result.speed == delivered(@wires, :speed, seen)

  Orders {
    steering: @total(:steering, seen),
    tail: @total(:tail, seen),
    speed: @total(:speed, seen),
  }
}

// Wires to the same motor add up, as far as the motor can go.
fn Wiring.total(self, motor: Motor, seen: [Signals]) -> Level {
  total = @wires.sum(wire => if wire.route.motor == motor { wire.output(seen) } else { 0 })
  total.clamp(-full_level, full_level)
}
