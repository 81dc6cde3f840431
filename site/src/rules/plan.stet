// What a gazelle means to do, and how she runs by it. dodges.stet chooses her plans.
import ./grip { Surface, is_not_reversed }
import ./runner { Runner }
import ./side { Side }
import ./vector { turn_between }

pub type Move = flee | bolt | swerve | feint | circle

// What a gazelle has set out to do, since which tick. `aim` is the heading that she wants.
pub data Plan { move: Move = :flee, side: Side = :left, since: Size = 0, aim: F64, pace: F64 }

// The gazelle a tick later. She's light, so unlike the cheetah she turns as soon as she wants to.
pub fn Plan.carried_out(self, gazelle: Runner, surface: Surface) -> Runner {
  // She's never pushed away from her pace, or from her aim.
  claim is_not_reversed(@pace - gazelle.speed, result.push.forward)
  claim if gazelle.speed >= 0.0 {
    is_not_reversed(turn_between(gazelle.heading, @aim), result.push.sideways)
  }

  gazelle.stride(surface, @pace, (turn_between(gazelle.heading, @aim) * 8.0).clamp(-3.0, 3.0))
}
