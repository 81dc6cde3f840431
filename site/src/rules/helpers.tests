import ./gazelles { Patch }
import ./sight { Signal }
import ./vector { Vector }
import ./wiring { Delay, Motor, Route, Strength, Wire, Wiring }

pub fn wire(signal: Signal, motor: Motor, strength: Strength, delay: Delay = 5) -> Wire {
  Wire { route: Route { signal, motor }, strength, delay }
}

// Wires that there's no room for are left out.
pub fn wired(wires: [Wire]) -> Wiring {
  var wiring = Wiring()
  for added in wires { _ = wiring.connect(added) }
  wiring
}

// One of the wirings that tag all six gazelles.
pub fn champion() -> Wiring {
  wired([
    wire(:bearing, :steering, 120, delay: 3),
    wire(:drift, :steering, 140),
    wire(:drift, :tail, 150),
    wire(:size, :speed, 50, delay: 2),
  ])
}

// The same with a brake, which tags five of the herd.
pub fn herder() -> Wiring { wired(champion().wires + [wire(:off_center, :speed, -100)]) }

// It tags three in the heats, and with Search on it tags Fibber too.
pub fn tail_flicker() -> Wiring {
  wired([wire(:bearing, :steering, 100), wire(:drift, :steering, 100), wire(:drift, :tail, 100)])
}

// This measures a track as a surveyor would, without the pushes that the runners report.
pub fn expect_within_grip(track: [Vector], dust: [Patch]) {
  for at in 1..track.size - 1 {
    acceleration = (track[at + 1] - track[at] * 2.0 + track[at - 1]).length() / (0.02 * 0.02)
    is_on_dust = dust.any(patch => (patch.center - track[at]).length() < patch.radius)
    expect acceleration <= (if is_on_dust { 6.0 } else { 14.0 }) + 1e-6
  }
}

// The angle from one line to another, worked out without turn_between.
pub fn angle_from(one: Vector, other: Vector) -> F64 {
  (one.x * other.y - one.y * other.x).atan2(one.x * other.x + one.y * other.y)
}

pub fn expect_level(level: Int, share: F64) {
  expect F64(level).is_near(share.clamp(-1.0, 1.0) * 1000.0, 0.501)
}
