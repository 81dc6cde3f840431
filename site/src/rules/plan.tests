import ./vector { Vector }

type Degrees = Int where -179 <= it <= 179
type Pace = Int where 4 <= it <= 13

fn kept_to(plan: Plan, start: Runner, surface: Surface, ticks: Int) -> Runner {
  var gazelle = copy start
  for _ in 0..ticks { gazelle = plan.carried_out(gazelle, surface) }
  gazelle
}

test "a gazelle that keeps to a plan comes to its pace, and to its aim by the shorter way" (
  surface: Surface,
  degrees: Degrees,
  first_pace: Pace,
  pace: Pace,
) {
  running = kept_to(Plan { aim: 0.0, pace: F64(first_pace) }, Runner(Vector {}, 0.0), :grass, 200)
  plan = Plan { aim: F64(degrees).to_radians(), pace: F64(pace) }

  // At 13 m/s, grip allows a half turn in 2.9 s on grass, and in 6.8 s on dust.
  turned = kept_to(plan, running, surface, if surface == :grass { 200 } else { 400 })
  expect turned.heading.is_near(plan.aim, 0.01) and turned.speed.is_near(plan.pace, 0.01)
}
