// The turning points of a chase.
import ../rules/chase { Ending }
import ../rules/frame { Move, Side }
import ../rules/gazelles { Gazelle }
import ../rules/grip { Surface }
import ../rules/herd { HerdFrame }
import ../rules/reel { Reel }
import ./labels { names_text }
import ./spells { Dither, dithers_of }

// A skid that starts within this many ticks of the last one is part of it.
const skid_gap = 15

// Those from `watch` on happen only in the herd.
pub type Happening =
  | dodge(Gazelle, Move, Side)
  | skid(Surface)
  | lost_sight
  | regained_sight
  | end(Ending)
  | watch(Gazelle)
  | dither(Dither)
  | tag(Gazelle)
  | lost_herd
  | sweep

pub data Beat { tick: Int, happening: Happening }

// The beats up to a tick, in order.
pub fn story_of(reel: Reel, until: Int) -> List<Beat> {
  so_far = reel.until(until)
  dithers = dithers_of(so_far)
  var beats = List<Beat>()
  if reel.quarry == :herd and so_far.size > 1 and so_far[0].watched is some(first) {
    beats.push(Beat { tick: 0, happening: :watch(first) })
  }

  for tick in 1..so_far.size {
    for happening in happenings_at(reel, tick, dithers) { beats.push(Beat { tick, happening }) }
  }

  beats
}

fn happenings_at(reel: Reel, tick: Int, dithers: [Dither]) -> List<Happening> {
  (before, now) = (reel.at(tick - 1), reel.at(tick))
  is_herd = reel.quarry == :herd
  var found = List<Happening>()
  for member in now.members {
    // The dodges of all six would bury the rest of the story.
    if is_herd and before.watched != member.gazelle { continue }
    plan = member.plan
    if plan.move != :flee and plan.since == tick - 1 {
      found.push(:dodge(member.gazelle, plan.move, plan.side))
    }
  }

  if is_skid(now) and not reel.frames[max(0, tick - skid_gap)..tick].any(is_skid) {
    found.push(:skid(now.cheetah.push.surface))
  }

  if is_herd { return found + herd_happenings_at(reel, tick, dithers) }
  if before.sighting is not none and now.sighting is none { found.push(:lost_sight) }
  if before.sighting is none and now.sighting is not none { found.push(:regained_sight) }
  if reel.ending_by(tick) is some(ending) { found.push(:end(ending)) }
  found
}

fn herd_happenings_at(reel: Reel, tick: Int, dithers: [Dither]) -> List<Happening> {
  now = reel.at(tick)
  var found = List<Happening>()
  for member in now.members {
    if member.tagged_at == tick { found.push(:tag(member.gazelle)) }
  }

  if reel.ending_by(tick) == :tagged { return found + [:sweep] }
  if dithers.first_where(it => it.from <= tick <= it.to) is some(dither) {
    if dither.from == tick { found.push(:dither(dither)) }
  } else if now.watched != reel.at(tick - 1).watched {
    found.push(if now.watched is some(gazelle) { :watch(gazelle) } else { :lost_herd })
  }

  if reel.ending_by(tick) is some(ending) { found.push(:end(ending)) }
  found
}

fn is_skid(frame: HerdFrame) -> Bool { frame.cheetah.push.is_skidding }

// A word or two, for the picture.
pub fn Happening.label(self) -> Text {
  match self {
    :dodge(_, :bolt, _) => "bolts"
    :dodge(_, move, side) => "{move.name}s {side.name}"
    :skid(surface) => "skids on {surface.name}"
    :lost_sight => "loses sight"
    :regained_sight => "sees her again"
    :end(:tagged) => "tags her"
    :end(:lost) => "gives up"
    :end(:wound_down) => "winds down"
    :watch(gazelle) => "watches {gazelle.label}"
    :dither(_) => "dithers"
    :tag(gazelle) => "tags {gazelle.label}"
    :lost_herd => "loses the herd"
    :sweep => "has all six"
  }
}

pub fn Happening.sentence(self) -> Text {
  match self {
    :dodge(gazelle, _, _) => "{gazelle.label} {@label()}"
    :dither(dither) =>
      "The cheetah dithers between {names_text(dither.among)}, changing {dither.changes} times, "
        + "and ends on {dither.last.label}"
    else => "The cheetah {@label()}"
  }
}
