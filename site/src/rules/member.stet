// One gazelle of the herd, at one tick: how she runs, and when she's tagged.
import ./dodges { choose_plan }
import ./ending { reach }
import ./heat_frame { HeatFrame }
import ./gazelles { Gazelle, herd_dust, herd_mark_of, surface_at }
import ./plan { Plan }
import ./runner { Runner, is_one_stride }
import ./vector { Vector }

// The herd travels along x, at this many meters a second.
const travel = Vector { x: 7.5, y: 0.0 }

// A gazelle within this many meters of the middle of the others is running with them.
const elbow_room = 7.0

// For each meter further off, she heads back this many meters a second faster, up to a limit.
const homing = 0.3
const fastest_homing = 4.0

// She can hurry this much above the pace that she planned, or the slower ones could never catch up.
const hurry = 2.0

// `plan` is what her own rule has chosen, and `tagged_at` is the tick of her tag.
pub data Member { gazelle: Gazelle, body: Runner, plan: Plan, tagged_at: Int? = none }

pub fn Member.new(gazelle: Gazelle) -> Member {
  Member { gazelle, body: herd_mark_of(gazelle), plan: Plan { aim: 0.0, pace: gazelle.pace } }
}

// Where she is, as long as she's still in the chase.
pub fn Member.place(self) -> Vector? {
  if @tagged_at is none { @body.position } else { none }
}

// The chase from her side, as a heat would record it. No dodge goes by the tail or the sighting, so
// she can't tell whether she's watched.
pub fn Member.facing(self, cheetah: Runner) -> HeatFrame {
  HeatFrame { cheetah, tail: 0.0, sighting: none, gazelle: @body, plan: @plan }
}

// Herself a tick later. `cheetah` and `herd` are as they were at `tick`.
pub fn Member.run(self, tick: Size, cheetah: Runner, herd: [Member]) -> Member {
  claim result.gazelle == @gazelle and result.tagged_at == @tagged_at
  claim is_one_stride(@body, result.body, surface_at(herd_dust, @body.position))

  // She plans by her own rule, and carries out a dodge just as she would alone.
  claim if @tagged_at is none {
    identical(result.plan, choose_plan(@gazelle, tick, @facing(cheetah)))
      and if result.plan.move != :flee {
        identical(result.body, result.plan.carried_out(@body, result.body.push.surface))
      }
  } else {
    identical(result.plan, @plan)
  }

  surface = surface_at(herd_dust, @body.position)
  if @tagged_at is not none {
    return Member { ..self, body: @body.stride(surface, 0.0, 0.0) }
  }

  plan = choose_plan(@gazelle, tick, @facing(cheetah))
  course = if plan.move == :flee { @rejoining(plan, herd) } else { plan }
  Member { ..self, plan, body: course.carried_out(@body, surface) }
}

// Between dodges she heads for the others, and travels on with them.
fn Member.rejoining(self, plan: Plan, herd: [Member]) -> Plan {
  way = @way_to_others(herd)
  pull = min((way.length() - elbow_room) * homing, fastest_homing)
  velocity = if pull > 0.0 { travel + way * (pull / way.length()) } else { travel }
  Plan { ..plan, aim: velocity.angle(), pace: min(plan.pace + hurry, velocity.length()) }
}

// The line from her to the middle of the untagged others. The last one left has nowhere to go.
fn Member.way_to_others(self, herd: [Member]) -> Vector {
  var total = Vector {}, others = 0.0
  for other in herd {
    if other.gazelle == @gazelle or other.tagged_at is not none { continue }
    total += other.body.position - @body.position
    others += 1.0
  }

  if others > 0.0 { total / others } else { total }
}

// Tags her if the cheetah is within reach, whether or not it can see her.
pub fn Member.met_by(self, cheetah: Runner, tick: Int) -> Member {
  spec is_near = (@body.position - cheetah.position).length() <= 1.0
  claim result.tagged_at == if @tagged_at is none and is_near { some(tick) } else { @tagged_at }
  claim identical(result, Member { ..self, tagged_at: result.tagged_at })

  if @tagged_at is none and (@body.position - cheetah.position).length() <= reach {
    Member { ..self, tagged_at: tick }
  } else {
    self
  }
}
