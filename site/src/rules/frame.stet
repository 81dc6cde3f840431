// One tick of a chase, as it's recorded.
import ./grip { Surface, is_not_reversed }
import ./runner { Runner }
import ./sight { Sighting }
import ./vector { Vector, turn_between }

pub table Side | sign: F64 {
  left         | -1.0
  right        | 1.0
}

pub fn Side.opposite(self) -> Side {
  if self == :left { :right } else { :left }
}

pub type Move = flee | bolt | swerve | feint | circle

// What a gazelle has set out to do, since which tick. `aim` is the heading that she wants.
pub data Plan { move: Move = :flee, side: Side = :left, since: Size = 0, aim: F64, pace: F64 }

// The gazelle a tick later. She's light, so unlike the cheetah she turns as soon as she wants to.
pub fn Plan.carried_out(self, gazelle: Runner, surface: Surface) -> Runner {
  // She's never pushed away from her pace, or from her aim.
  claim is_not_reversed(@pace - gazelle.speed, result.push.forward)
  claim if gazelle.speed >= 0.0 {
    is_not_reversed(turn_between(gazelle.heading, @aim), result.push.sideways)
  }

  gazelle.stride(surface, @pace, (turn_between(gazelle.heading, @aim) * 8.0).clamp(-3.0, 3.0))
}

pub data Frame { cheetah: Runner, tail: F64, sighting: Sighting?, gazelle: Runner, plan: Plan }

pub fn Frame.line(self) -> Vector { @gazelle.position - @cheetah.position }
pub fn Frame.gap(self) -> F64 { @line().length() }

// How fast the gap is shrinking, in meters a second.
pub fn Frame.closing_speed(self) -> F64 {
  (@cheetah.velocity() - @gazelle.velocity()).dot(Vector.toward(@line().angle()))
}
