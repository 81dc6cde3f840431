// One tick of the cheetah and one gazelle. A heat records these, and a gazelle plans by them.
import ./plan { Plan }
import ./runner { Runner }
import ./sight { Sighting }
import ./vector { Vector }

pub data HeatFrame { cheetah: Runner, tail: F64, sighting: Sighting?, gazelle: Runner, plan: Plan }

pub fn HeatFrame.line(self) -> Vector { @gazelle.position - @cheetah.position }
pub fn HeatFrame.gap(self) -> F64 { @line().length() }

// How fast the gap is shrinking, in meters a second.
pub fn HeatFrame.closing_speed(self) -> F64 {
  (@cheetah.velocity() - @gazelle.velocity()).dot(Vector.toward(@line().angle()))
}
