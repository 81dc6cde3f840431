// One tick of a chase, as it's recorded.
import ./plan { Plan }
import ./runner { Runner }
import ./sight { Sighting }
import ./vector { Vector }

pub data Frame { cheetah: Runner, tail: F64, sighting: Sighting?, gazelle: Runner, plan: Plan }

pub fn Frame.line(self) -> Vector { @gazelle.position - @cheetah.position }
pub fn Frame.gap(self) -> F64 { @line().length() }

// How fast the gap is shrinking, in meters a second.
pub fn Frame.closing_speed(self) -> F64 {
  (@cheetah.velocity() - @gazelle.velocity()).dot(Vector.toward(@line().angle()))
}
