// The turning points of a chase.
import ../rules/chase { Chase, Ending }
import ../rules/frame { Frame, Move, Side }
import ../rules/gazelles { Gazelle }
import ../rules/grip { Surface }

// A skid that starts within this many ticks of the last one is part of it.
const skid_gap = 15

pub type Happening = dodge(Move, Side) | skid(Surface) | lost_sight | regained_sight | end(Ending)
pub data Beat { tick: Int, happening: Happening }

// The beats up to a tick, in order.
pub fn story_of(chase: Chase, until: Int) -> List<Beat> {
  var beats = List<Beat>()
  for tick in 1..chase.until(until).size {
    for happening in happenings_at(chase, tick) { beats.push(Beat { tick, happening }) }
  }

  beats
}

fn happenings_at(chase: Chase, tick: Int) -> List<Happening> {
  (before, now) = (chase.at(tick - 1), chase.at(tick))
  var found = List<Happening>()
  if now.plan.move != :flee and now.plan.since == tick - 1 {
    found.push(:dodge(now.plan.move, now.plan.side))
  }

  if is_skid(now) and not chase.frames[max(0, tick - skid_gap)..tick].any(is_skid) {
    found.push(:skid(now.cheetah.push.surface))
  }

  if before.sighting is not none and now.sighting is none { found.push(:lost_sight) }
  if before.sighting is none and now.sighting is not none { found.push(:regained_sight) }
  if chase.ending_by(tick) is some(ending) { found.push(:end(ending)) }
  found
}

fn is_skid(frame: Frame) -> Bool { frame.cheetah.push.is_skidding }

// A word or two, for the picture.
pub fn Happening.label(self) -> Text {
  match self {
    :dodge(:bolt, _) => "bolts"
    :dodge(move, side) => "{move.name}s {side.name}"
    :skid(surface) => "skids on {surface.name}"
    :lost_sight => "loses sight"
    :regained_sight => "sees her again"
    :end(:tagged) => "tags her"
    :end(:lost) => "gives up"
    :end(:wound_down) => "winds down"
  }
}

pub fn Happening.sentence(self, gazelle: Gazelle) -> Text {
  if self is :dodge(_, _) { "{gazelle.label} {@label()}" } else { "The cheetah {@label()}" }
}
