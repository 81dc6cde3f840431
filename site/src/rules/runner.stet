// How an animal moves. The cheetah and the gazelles run by the same rules.
import ./grip { Push, Surface, share_grip }
import ./ticks { tick_seconds }
import ./vector { Vector }

const hardest_drive = 9.0
const hardest_braking = 14.0

// How hard the legs push for each meter a second that they're off the wanted pace.
const eagerness = 4.0

// Only `stride` can move a runner, so every change of speed or heading goes through the grip.
pub type Runner {
  pub readonly position: Vector,
  pub readonly heading: F64,
  pub readonly speed: F64 = 0.0,
  // In radians a second.
  pub readonly turn_rate: F64 = 0.0,
  // The push of the latest stride.
  pub readonly push: Push,
  pub readonly meters_run: F64 = 0.0,
}

pub fn Runner.new(position: Vector, heading: F64) -> Runner {
  claim identical(result.position, position) and identical(result.heading, heading)
  claim result.speed == 0.0

  Runner { position, heading, push: share_grip(:grass, 0.0, 0.0) }
}

pub fn Runner.velocity(self) -> Vector { Vector.toward(@heading) * @speed }

// Whether one push on this surface accounts for all that changed in a tick. The push sets the speed
// and the heading, and those set the position.
pub spec fn is_one_stride(before: Runner, after: Runner, surface: Surface) -> Bool {
  step = Vector.toward(after.heading) * (after.speed * tick_seconds)
  after.push.surface == surface
    and identical(after.speed, before.speed + after.push.forward * tick_seconds)
    and identical(after.turn_rate, after.push.sideways / max(max(before.speed, after.speed), 1.0))
    and identical(after.heading, before.heading + after.turn_rate * tick_seconds)
    and identical(after.position, before.position + step)
}

// The runner a tick later, having tried for this pace and this rate of turn.
pub fn Runner.stride(self, surface: Surface, pace: F64, wanted_turn: F64) -> Runner {
  claim is_one_stride(self, result, surface)

  forward = ((pace - @speed) * eagerness).clamp(-hardest_braking, hardest_drive)
  push = share_grip(surface, forward, (wanted_turn * @speed).clamp(-100.0, 100.0))
  speed = @speed + push.forward * tick_seconds

  // The same push bends a faster path less, which is why a cheetah overshoots.
  turn_rate = push.sideways / max(max(@speed, speed), 1.0)
  heading = @heading + turn_rate * tick_seconds
  meters = speed * tick_seconds
  position = @position + Vector.toward(heading) * meters
  Runner { position, heading, speed, turn_rate, push, meters_run: @meters_run + meters }
}
