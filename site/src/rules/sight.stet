// What the cheetah's eyes make of a gazelle. This is the only way that it learns of one.
import math { pi }
import ./runner { Runner }
import ./ticks { tick_seconds }
import ./vector { Vector, turn_between }

// The field of view reaches 75 degrees to each side of the nose, and 30 meters out.
pub const half_view = 75.0 * pi / 180.0
pub const view_range = 30.0

const gazelle_radius = 0.75

// The values, in radians or radians a second, at which each signal is as loud as it gets.
const full_drift = 1.0
const full_size = 0.5
const full_looming = 0.5

pub table Signal | label: Str {
  bearing        | "Bearing"
  drift          | "Drift"
  size           | "Size"
  looming        | "Looming"
  off_center     | "Off-center"
}

// A signal's level, in thousandths of its range. Where it has a side, positive is to the right.
pub const full_level = 1000
pub type Level = Int where -full_level <= it <= full_level

// One look at a gazelle. Only `look` can make one.
pub type Sighting {
  // The angle from the nose to the gazelle.
  pub readonly bearing: F64,
  // Where she stands against the horizon.
  pub readonly direction: F64,
  // The angle that she fills.
  pub readonly size: F64,
}
  claim @bearing.abs() <= half_view

pub spec fn is_in_view(eyes: Runner, prey: Vector) -> Bool {
  (prey - eyes.position).length() <= view_range
    and turn_between(eyes.heading, (prey - eyes.position).angle()).abs() <= half_view
}

pub fn look(eyes: Runner, prey: Vector) -> Sighting? {
  claim (result is not none) == is_in_view(eyes, prey)

  line = prey - eyes.position
  bearing = turn_between(eyes.heading, line.angle())
  if not (line.length() <= view_range and bearing.abs() <= half_view) { return none }
  Sighting { bearing, direction: line.angle(), size: 2.0 * gazelle_radius.atan2(line.length()) }
}

// `is_watching` is whether there's anyone for the levels to be of. No wire can carry it.
pub data Signals {
  bearing: Level = 0,
  drift: Level = 0,
  size: Level = 0,
  looming: Level = 0,
  is_watching: Bool = false,
}

// Drift and looming are changes, so they need the gazelle in view for two ticks running.
pub fn Signals.between(before: Sighting?, now: Sighting?) -> Signals {
  claim if now is none { result == Signals {} } else { result.is_watching }
  claim if before is none { result.drift == 0 and result.looming == 0 }

  seen = now else return Signals {}
  still = Signals {
    bearing: level(seen.bearing / half_view),
    size: level(seen.size / full_size),
    is_watching: true,
  }

  last = before else return still
  Signals {
    ..still,
    drift: level(turn_between(last.direction, seen.direction) / tick_seconds / full_drift),
    looming: level((seen.size - last.size) / tick_seconds / full_looming),
  }
}

pub fn Signals.level(self, signal: Signal) -> Level {
  match signal {
    :bearing => @bearing
    :drift => @drift
    :size => @size
    :looming => @looming
    :off_center => @bearing.abs()
  }
}

fn level(share: F64) -> Level {
  (share * F64(full_level)).round().to_int_clamped(low: -full_level, high: full_level)
}

// A level as a share of the full one.
pub fn fraction(thousandths: Int) -> F64 { F64(thousandths) / F64(full_level) }
