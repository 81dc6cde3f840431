import ./blueprint { parse }
import ./gazelles { Patch }
import ./sight { Signal }
import ./vector { Vector }
import ./wiring { Delay, Motor, Route, Strength, Wire, Wiring }

pub fn wire(signal: Signal, motor: Motor, strength: Strength, delay: Delay = 5) -> Wire {
  Wire { route: Route { signal, motor }, strength, delay }
}

// Wires that there's no room for are left out.
pub fn wired(wires: [Wire]) -> Wiring {
  var wiring = Wiring()
  for added in wires { _ = wiring.connect(added) }
  wiring
}

// The cheetahs that many tests use. Each is written once, as a link or a save has it.

// One of the wirings that tag all six gazelles in the heats.
pub const champion_blueprint =
  "bearing.steering.120.3~drift.steering.140.5~drift.tail.150.5~size.speed.50.2"

// The same with a brake, which tags five of the herd.
pub const herder_blueprint = "{champion_blueprint}~off_center.speed.-100.5"

// It tags three in the heats, and with Search on it tags Fibber too.
pub const tail_flicker_blueprint = "bearing.steering.100.5~drift.steering.100.5~drift.tail.100.5"

// The example in README.md, which tags all six in the heats, and the whole herd.
pub const readme_blueprint = "locked_on~bearing.steering.110.5~drift.steering.120.2"
  + "~drift.tail.170.3~size.speed.30.4~off_center.speed.-20.4"

pub fn champion() -> Wiring { wiring_of(champion_blueprint) }
pub fn herder() -> Wiring { wiring_of(herder_blueprint) }
pub fn tail_flicker() -> Wiring { wiring_of(tail_flicker_blueprint) }

pub fn wiring_of(blueprint: Str) -> Wiring { parse(blueprint) else panic("it should be readable") }

// This measures a track as a surveyor would, without the pushes that the runners report.
pub fn expect_within_grip(track: [Vector], dust: [Patch]) {
  for at in 1..track.size - 1 {
    acceleration = (track[at + 1] - track[at] * 2.0 + track[at - 1]).length() / (0.02 * 0.02)
    is_on_dust = dust.any(patch => (patch.center - track[at]).length() < patch.radius)
    expect acceleration <= (if is_on_dust { 6.0 } else { 14.0 }) + 1e-6
  }
}

// The angle from one line to another, worked out without turn_between.
pub fn angle_from(one: Vector, other: Vector) -> F64 {
  (one.x * other.y - one.y * other.x).atan2(one.x * other.x + one.y * other.y)
}

pub fn expect_level(level: Int, share: F64) {
  expect F64(level).is_near(share.clamp(-1.0, 1.0) * 1000.0, 0.501)
}
