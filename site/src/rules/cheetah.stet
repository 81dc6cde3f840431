// The tin cheetah: eyes, wires, legs and a tail.
import ./grip { Surface }
import ./runner { Runner }
import ./sight { Sighting, Signals, fraction, is_in_view, look }
import ./ticks { tick_seconds }
import ./vector { Vector }
import ./wiring { Orders, Wiring }

// In meters a second. The speed motor can add or take away as much as `pace_range`.
const cruising_pace = 12.0
const pace_range = 6.0

// In radians a second.
const full_steering = 3.0

// A tin body is heavy, and takes about this many seconds to follow its steering.
const steering_lag = 0.4

// Each tick the tail goes this share of the way to where it's told, up to its fastest swing.
const tail_agility = 0.3
const fastest_swing = 0.16

// The rate of turn that a swing from the middle to one side throws into the body.
const tail_leverage = 1.0

pub type Cheetah {
  pub readonly wiring: Wiring,
  pub readonly body: Runner,
  // From -1 to 1, where positive is swung to the right.
  pub readonly tail: F64 = 0.0,
  pub readonly sighting: Sighting? = none,
  // The signals of each tick so far.
  pub readonly seen: List<Signals> = [],
}

pub fn Cheetah.new(wiring: Wiring) -> Cheetah { Cheetah { wiring, body: Runner(Vector {}, 0.0) } }

// Nothing else tells a cheetah anything about its prey.
pub fn Cheetah.watch(edit self, prey: Vector) {
  // A gazelle that's out of view leaves the same blank, wherever she is.
  claim if not is_in_view(old @body, prey) {
    @sighting is none and @seen == old @seen + [Signals {}]
  }

  claim if is_in_view(old @body, prey) { @sighting is not none }
  claim identical(@sighting, look(old @body, prey))
  claim @seen == old @seen + [Signals.between(old @sighting, @sighting)]
  claim identical(self, Cheetah { ..old self, sighting: @sighting, seen: @seen })

  sighting = look(@body, prey)
  @seen.push(Signals.between(@sighting, sighting))
  @sighting = sighting
}

// The same for a gazelle that it wasn't watching a tick ago, or for nobody. It forgets its last
// look first, so that no signal is measured from one gazelle to another.
pub fn Cheetah.watch_afresh(edit self, prey: Vector?) {
  claim identical(@sighting, if prey is some(place) { look(old @body, place) } else { none })
  claim @seen == old @seen + [Signals.between(none, @sighting)]
  claim identical(self, Cheetah { ..old self, sighting: @sighting, seen: @seen })

  @sighting = none
  if prey is some(place) { @watch(place) } else { @seen.push(Signals {}) }
}

pub fn Cheetah.orders(self) -> Orders { @wiring.orders(@seen) }

// Runs for one tick, as its wiring says.
pub fn Cheetah.run(edit self, surface: Surface) {
  claim @body.push.surface == surface
  claim identical((@body, @tail), obey(old @orders(), old @body, old @tail, surface))
  claim identical(self, Cheetah { ..old self, body: @body, tail: @tail })

  (body, tail) = obey(@orders(), @body, @tail, surface)
  @body = body
  @tail = tail
}

// The body and the tail a tick later. It mustn't be given anything about the prey.
pub fn obey(orders: Orders, body: Runner, tail: F64, surface: Surface) -> (Runner, F64) {
  swing = ((fraction(orders.tail) - tail) * tail_agility).clamp(-fastest_swing, fastest_swing)

  // The tail only helps while it's moving. It starts a turn sooner, but adds no grip.
  steering_gap = fraction(orders.steering) * full_steering - body.turn_rate
  turn = body.turn_rate + steering_gap * tick_seconds / steering_lag + swing * tail_leverage
  (body.stride(surface, cruising_pace + fraction(orders.speed) * pace_range, turn), tail + swing)
}
