// The turning points of a chase.
import ../rules/chase { Ending }
import ../rules/frame { Move, Side }
import ../rules/gazelles { Gazelle }
import ../rules/grip { Surface }
import ../rules/herd { HerdFrame }
import ../rules/reel { Reel }

// A skid that starts within this many ticks of the last one is part of it.
const skid_gap = 15

pub type Happening =
  | dodge(Gazelle, Move, Side)
  | skid(Surface)
  | lost_sight
  | regained_sight
  | end(Ending)

pub data Beat { tick: Int, happening: Happening }

// The beats up to a tick, in order.
pub fn story_of(reel: Reel, until: Int) -> List<Beat> {
  var beats = List<Beat>()
  for tick in 1..reel.until(until).size {
    for happening in happenings_at(reel, tick) { beats.push(Beat { tick, happening }) }
  }

  beats
}

fn happenings_at(reel: Reel, tick: Int) -> List<Happening> {
  (before, now) = (reel.at(tick - 1), reel.at(tick))
  var found = List<Happening>()
  for member in now.members {
    plan = member.plan
    if plan.move != :flee and plan.since == tick - 1 {
      found.push(:dodge(member.gazelle, plan.move, plan.side))
    }
  }

  if is_skid(now) and not reel.frames[max(0, tick - skid_gap)..tick].any(is_skid) {
    found.push(:skid(now.cheetah.push.surface))
  }

  if before.sighting is not none and now.sighting is none { found.push(:lost_sight) }
  if before.sighting is none and now.sighting is not none { found.push(:regained_sight) }
  if reel.ending_by(tick) is some(ending) { found.push(:end(ending)) }
  found
}

fn is_skid(frame: HerdFrame) -> Bool { frame.cheetah.push.is_skidding }

// A word or two, for the picture.
pub fn Happening.label(self) -> Text {
  match self {
    :dodge(_, :bolt, _) => "bolts"
    :dodge(_, move, side) => "{move.name}s {side.name}"
    :skid(surface) => "skids on {surface.name}"
    :lost_sight => "loses sight"
    :regained_sight => "sees her again"
    :end(:tagged) => "tags her"
    :end(:lost) => "gives up"
    :end(:wound_down) => "winds down"
  }
}

pub fn Happening.sentence(self) -> Text {
  if self is :dodge(gazelle, _, _) {
    "{gazelle.label} {@label()}"
  } else {
    "The cheetah {@label()}"
  }
}
