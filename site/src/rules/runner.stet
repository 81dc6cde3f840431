// How an animal moves. The cheetah and the gazelles run by the same rules.
import ./grip { Push, Surface, share_grip }
import ./ticks { tick_seconds }
import ./vector { Vector }

const hardest_drive = 9.0
const hardest_braking = 14.0

// How hard the legs push for each meter a second that they're off the wanted pace.
const eagerness = 4.0

// Only `stride` can move a runner, so every change of speed or heading goes through the grip.
pub type Runner {
  pub readonly position: Vector,
  pub readonly heading: F64,
  pub readonly speed: F64 = 0.0,
  // In radians a second.
  pub readonly turn_rate: F64 = 0.0,
  // The push of the latest stride.
  pub readonly push: Push,
  pub readonly meters_run: F64 = 0.0,
}

pub fn Runner.new(position: Vector, heading: F64) -> Runner {
  Runner { position, heading, push: share_grip(:grass, 0.0, 0.0) }
}

pub fn Runner.velocity(self) -> Vector { Vector.toward(@heading) * @speed }

// The runner a tick later, having tried for this pace and this rate of turn.
pub fn Runner.stride(self, surface: Surface, pace: F64, wanted_turn: F64) -> Runner {
  claim result.push.surface == surface
  claim identical(result.speed, @speed + result.push.forward * tick_seconds)
  claim identical(result.turn_rate, result.push.sideways / max(max(@speed, result.speed), 1.0))
  claim identical(result.heading, @heading + result.turn_rate * tick_seconds)

  forward = ((pace - @speed) * eagerness).clamp(-hardest_braking, hardest_drive)
  push = share_grip(surface, forward, (wanted_turn * @speed).clamp(-100.0, 100.0))
  speed = @speed + push.forward * tick_seconds

  // The same push bends a faster path less, which is why a cheetah overshoots.
  turn_rate = push.sideways / max(max(@speed, speed), 1.0)
  heading = @heading + turn_rate * tick_seconds
  meters = speed * tick_seconds
  position = @position + Vector.toward(heading) * meters
  Runner { position, heading, speed, turn_rate, push, meters_run: @meters_run + meters }
}
