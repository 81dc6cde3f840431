// The turning points of a chase.
import ../rules/chase { Ending }
import ../rules/frame { Move, Side }
import ../rules/gazelles { Gazelle }
import ../rules/grip { Surface }
import ../rules/herd { HerdFrame }
import ../rules/reel { Reel }
import ../rules/ticks { time_text }
import ./labels { names_text }
import ./searches { Flurry, flurries_of, searches_of }
import ./spells { Dither, dithers_of }

// A skid that starts within this many ticks of the last one is part of it.
const skid_gap = 15

// Those from `watch` on happen only in the herd.
pub type Happening =
  | dodge(Gazelle, Move, Side)
  | skid(Surface)
  | lost_sight
  | search(Side)
  | flurry(Flurry)
  | regained_sight
  | end(Ending)
  | watch(Gazelle)
  | dither(Dither)
  | tag(Gazelle)
  | lost_herd
  | sweep

pub data Beat { tick: Int, happening: Happening }

// The beats that have happened by `now`, in order.
pub fn story_of(reel: Reel, now: Int) -> List<Beat> {
  so_far = reel.frames_by(now)
  dithers = dithers_of(so_far, reel.cheetah.wiring.searches)
  flurries = flurries_of(searches_of(reel, now), so_far.size - 1)
  var beats = List<Beat>()
  if reel.quarry == :herd and so_far.size > 1 and so_far[0].watched is some(first) {
    beats.push(Beat { tick: 0, happening: :watch(first) })
  }

  for tick in 1..so_far.size {
    for happening in happenings_at(reel, tick, dithers, flurries) {
      beats.push(Beat { tick, happening })
    }
  }

  beats
}

fn happenings_at(reel: Reel, tick: Int, dithers: [Dither], flurries: [Flurry]) -> List<Happening> {
  (before, now) = (reel.at(tick - 1), reel.at(tick))
  is_herd = reel.quarry == :herd
  var found = List<Happening>()
  for member in now.members {
    // The dodges of all six would bury the rest of the story.
    if is_herd and before.watched != member.gazelle { continue }
    plan = member.plan
    if plan.move != :flee and plan.since == tick - 1 {
      found.push(:dodge(member.gazelle, plan.move, plan.side))
    }
  }

  // Nearly every search skids, so a line for each skid would tell a flurry all over again.
  is_flurried =
    reel.search_at(tick - 1) is not none and flurries.any(it => it.from < tick <= it.end)
  if is_skid(now)
      and not is_flurried
      and not reel.frames[max(0, tick - skid_gap)..tick].any(is_skid) {
    found.push(:skid(now.cheetah.push.surface))
  }

  if is_herd {
    return found + herd_happenings_at(reel, tick, dithers, flurries)
  }

  if now.watched != before.watched and change_at(reel, tick, flurries) is some(change) {
    found.push(change)
  }

  if reel.ending_by(tick) is some(ending) { found.push(:end(ending)) }
  found
}

fn herd_happenings_at(
  reel: Reel,
  tick: Int,
  dithers: [Dither],
  flurries: [Flurry],
) -> List<Happening> {
  now = reel.at(tick)
  var found = List<Happening>()
  for member in now.members {
    if member.tagged_at == tick { found.push(:tag(member.gazelle)) }
  }

  if reel.ending_by(tick) == :tagged { return found + [:sweep] }
  if dithers.first_where(it => it.from <= tick < it.until) is some(dither) {
    if dither.from == tick { found.push(:dither(dither)) }
  } else if now.watched != reel.at(tick - 1).watched {
    if change_at(reel, tick, flurries) is some(change) { found.push(change) }
  }

  if reel.ending_by(tick) is some(ending) { found.push(:end(ending)) }
  found
}

// What to tell of a tick at which it loses a gazelle or takes one up. A flurry's one line stands
// for all of its searches, and for each time that it finds the gazelle that it had just lost.
fn change_at(reel: Reel, tick: Int, flurries: [Flurry]) -> Happening? {
  is_herd = reel.quarry == :herd
  watched = reel.at(tick).watched
  if flurries.first_where(it => it.from <= tick <= it.end) is some(flurry) {
    if flurry.from == tick { return :flurry(flurry) }
    had = reel.frames[..tick].last_where(it => it.watched is not none)?.watched
    if watched is none or watched == had { return none }
  }

  if watched is some(gazelle) {
    return if is_herd { :watch(gazelle) } else { :regained_sight }
  }

  if reel.search_at(tick) is some(side) { return :search(side) }
  if is_herd { :lost_herd } else { :lost_sight }
}

fn is_skid(frame: HerdFrame) -> Bool { frame.cheetah.push.is_skidding }

// A word or two, for the picture.
pub fn Happening.label(self) -> Text {
  match self {
    :dodge(_, :bolt, _) => "bolts"
    :dodge(_, move, side) => "{move.name}s {side.name}"
    :skid(surface) => "skids on {surface.name}"
    :lost_sight => "loses sight"
    :search(side) => "searches {side.name}"
    :flurry(_) => "keeps searching"
    :regained_sight => "sees her again"
    :end(:tagged) => "tags her"
    :end(:lost) => "gives up"
    :end(:wound_down) => "winds down"
    :watch(gazelle) => "watches {gazelle.label}"
    :dither(_) => "dithers"
    :tag(gazelle) => "tags {gazelle.label}"
    :lost_herd => "loses the herd"
    :sweep => "has all six"
  }
}

pub fn Happening.sentence(self) -> Text {
  match self {
    :dodge(gazelle, _, _) => "{gazelle.label} {@label()}"
    :search(side) => "The cheetah loses sight, and turns {side.name} to search"
    :flurry(flurry) => {
      way = if flurry.side is some(side) { "to the {side.name}" } else { "to both sides" }
      "The cheetah makes {flurry.searches} short searches {way}, until {time_text(flurry.end)}"
    }
    :dither(dither) =>
      "The cheetah dithers between {names_text(dither.among)}, changing {dither.changes} times, "
        + "and ends on {dither.last.label}"
    else => "The cheetah {@label()}"
  }
}
