// The turning points of a chase.
import ../rules/ending { Ending }
import ../rules/frame { Frame }
import ../rules/gazelles { Gazelle }
import ../rules/grip { Surface }
import ../rules/plan { Move }
import ../rules/reel { Reel }
import ../rules/side { Side }
import ../rules/ticks { time_text }
import ./labels { names_text }
import ./searches { Flurry, flurries_of, searches_of }
import ./spells { Dither, dithers_of }

// A skid that starts within this many ticks of the last one is part of it.
const skid_gap = 15

pub type Happening =
  | dodge(Gazelle, Move, Side)
  | skid(Surface)
  | tag(Gazelle)
  | watch(Gazelle)
  | dither(Dither)
  | lost_sight
  | search(Side)
  | flurry(Flurry)
  | end(Ending)
  // The last three are only how a heat's story, or the herd's, puts one of those above.
  | regained_sight
  | lost_herd
  | sweep

pub data Beat { tick: Int, happening: Happening }

// The beats that have happened by `now`, in order. They're found in the same way for any chase, and
// then told as suits its kind.
pub fn story_of(reel: Reel, now: Int) -> List<Beat> {
  Narrator(reel, now).beats().filter_map(beat => {
    told = if reel.quarry == :herd { told_of_the_herd(beat, reel) } else { told_of_a_heat(beat) }
    Beat { ..beat, happening: try told }
  })
}

// A heat has only the one gazelle. It starts with her in view, and her tag is its ending.
fn told_of_a_heat(beat: Beat) -> Happening? {
  match beat.happening {
    :watch(_) if beat.tick == 0 => none
    :watch(_) => :regained_sight
    :tag(_) => none
    other => other
  }
}

fn told_of_the_herd(beat: Beat, reel: Reel) -> Happening? {
  match beat.happening {
    // The dodges of all six would bury the rest of the story.
    :dodge(gazelle, _, _) if reel.at(beat.tick - 1).watched != gazelle => none
    // The last tag leaves nobody to lose.
    :lost_sight if reel.ending_by(beat.tick) == :tagged => none
    :lost_sight => :lost_herd
    :end(:tagged) => :sweep
    other => other
  }
}

// Goes through a reel as far as `last_tick`. Each dither and each flurry gets just one beat.
type Narrator { reel: read Reel, last_tick: Int, dithers: List<Dither>, flurries: List<Flurry> }

fn Narrator.new(reel: Reel, now: Int) -> Narrator {
  so_far = reel.frames_by(now)
  last_tick = so_far.size - 1
  dithers = dithers_of(so_far, reel.cheetah.wiring.searches)
  Narrator { reel, last_tick, dithers, flurries: flurries_of(searches_of(reel, now), last_tick) }
}

fn Narrator.beats(self) -> List<Beat> {
  var beats = List<Beat>()
  if @last_tick > 0 and @reel.at(0).watched is some(first) {
    beats.push(Beat { tick: 0, happening: :watch(first) })
  }

  for tick in 1..=@last_tick {
    for happening in @happenings_at(tick) { beats.push(Beat { tick, happening }) }
  }

  beats
}

fn Narrator.happenings_at(self, tick: Int) -> List<Happening> {
  frame = @reel.at(tick)
  var found = List<Happening>()
  for member in frame.members {
    plan = member.plan
    if plan.move != :flee and plan.since == tick - 1 {
      found.push(:dodge(member.gazelle, plan.move, plan.side))
    }
  }

  if @begins_skid(tick) { found.push(:skid(frame.cheetah.push.surface)) }
  for member in frame.members {
    if member.tagged_at == tick { found.push(:tag(member.gazelle)) }
  }

  if @change_at(tick) is some(change) { found.push(change) }
  if @reel.ending_by(tick) is some(ending) { found.push(:end(ending)) }
  found
}

fn Narrator.begins_skid(self, tick: Int) -> Bool {
  if not is_skid(@reel.at(tick)) { return false }
  if @reel.frames[max(0, tick - skid_gap)..tick].any(is_skid) { return false }

  // Nearly every search skids, so a line for each skid would tell a flurry all over again.
  @reel.search_at(tick - 1) is none or not @flurries.any(it => it.from < tick <= it.end)
}

// What there is to tell if it loses a gazelle at this tick, or takes one up.
fn Narrator.change_at(self, tick: Int) -> Happening? {
  watched = @reel.at(tick).watched
  if watched == @reel.at(tick - 1).watched { return none }
  if @dithers.first_where(it => it.from <= tick < it.until) is some(dither) {
    return if dither.from == tick { :dither(dither) } else { none }
  }

  // A flurry stands for all of its searches, and for each time that it finds the gazelle that it
  // had just lost.
  if @flurries.first_where(it => it.from <= tick <= it.end) is some(flurry) {
    if flurry.from == tick { return :flurry(flurry) }
    had = @reel.frames[..tick].last_where(it => it.watched is not none)?.watched
    if watched is none or watched == had { return none }
  }

  if watched is some(gazelle) { return :watch(gazelle) }
  if @reel.search_at(tick) is some(side) { :search(side) } else { :lost_sight }
}

fn is_skid(frame: Frame) -> Bool { frame.cheetah.push.is_skidding }

// A word or two, for the picture.
pub fn Happening.label(self) -> Text {
  match self {
    :dodge(_, :bolt, _) => "bolts"
    :dodge(_, move, side) => "{move.name}s {side.name}"
    :skid(surface) => "skids on {surface.name}"
    :lost_sight => "loses sight"
    :search(side) => "searches {side.name}"
    :flurry(_) => "keeps searching"
    :regained_sight => "sees her again"
    :end(:tagged) => "tags her"
    :end(:lost) => "gives up"
    :end(:wound_down) => "winds down"
    :watch(gazelle) => "watches {gazelle.label}"
    :dither(_) => "dithers"
    :tag(gazelle) => "tags {gazelle.label}"
    :lost_herd => "loses the herd"
    :sweep => "has all six"
  }
}

pub fn Happening.sentence(self) -> Text {
  match self {
    :dodge(gazelle, _, _) => "{gazelle.label} {@label()}"
    :search(side) => "The cheetah loses sight, and turns {side.name} to search"
    :flurry(flurry) => {
      way = if flurry.side is some(side) { "to the {side.name}" } else { "to both sides" }
      "The cheetah makes {flurry.searches} short searches {way}, until {time_text(flurry.end)}"
    }
    :dither(dither) =>
      "The cheetah dithers between {names_text(dither.among)}, changing {dither.changes} times, "
        + "and ends on {dither.last.label}"
    else => "The cheetah {@label()}"
  }
}
