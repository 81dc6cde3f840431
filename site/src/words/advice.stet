// What went wrong in a heat, and what to try next.
import ../rules/heat { Heat }
import ../rules/reel { Reel }
import ../rules/sight { Signal }
import ../rules/ticks { time_text }
import ../rules/wiring { Motor, Route, Wiring }
import ./searches { searches_of }

// A signal is plain at a quarter of its range.
const plain_level = 250

// Says only what the recording shows.
pub fn finding_of(heat: Heat) -> Text {
  name = heat.gazelle.label
  if heat.ending() == :tagged { return "It tagged {name} in {time_text(heat.last_tick())}." }
  reel = Reel.of_heat(heat)
  with_searches(cause_of(heat, reel), reel)
}

fn cause_of(heat: Heat, reel: Reel) -> Text {
  name = heat.gazelle.label
  dodge = heat.frames.find_where(it => it.plan.move != :flee)
    else return "It never got near enough to make {name} dodge."

  // A gazelle that only bolts seems to slide too, if the cheetah weaves.
  has_turned = heat.frames[dodge].plan.move != :bolt
  if has_turned and only_aims(heat.cheetah.wiring) and head_start(reel, dodge) is some(ticks) {
    return "{name} was sliding sideways {time_text(ticks)} before her bearing showed it. "
      + "Aiming at where she is means turning too late."
  }

  ending = if heat.ending() == :lost { "she left its field of view" } else { "its spring ran down" }

  skidding = heat.frames[dodge..].count(it => it.cheetah.push.is_skidding)
  if skidding == 0 {
    return "After {name}'s first dodge it had grip to spare, but {ending}."
  }

  // A search turns as hard as it can, and the wires aren't to blame for that.
  var searching = 0
  for tick in dodge..heat.frames.size {
    if heat.frames[tick].cheetah.push.is_skidding and reel.search_at(tick - 1) is not none {
      searching += 1
    }
  }

  share = if searching > 0 { ", {time_text(searching)} of it while searching" } else { "" }
  "After {name}'s first dodge it skidded for {time_text(skidding)} in all{share}, and {ending}."
}

// The toymaker's account of a miss, with what came of any searches.
pub fn with_searches(account: Str, miss: Reel) -> Text {
  searches = searches_of(miss, miss.last_tick())
  last = searches.last() else return account
  is_only = searches.size == 1
  times = match searches.size {
    1 => "once"
    2 => "twice"
    else => "{searches.size} times"
  }

  outcome = if last.until <= miss.last_tick() {
    whom = if miss.quarry == :herd { "someone" } else { "her" }
    if is_only { "saw {whom} again" } else { "saw {whom} each time" }
  } else if miss.ending == :wound_down {
    "was still looking at the end"
  } else if is_only {
    "found nobody"
  } else {
    "the last time found nobody"
  }

  "{account} It searched {times}, and {outcome}."
}

// Whether it steers toward where she is, and not toward where she's going.
fn only_aims(wiring: Wiring) -> Bool {
  feeds(wiring, :bearing, :steering) and not feeds(wiring, :drift, :steering)
}

// By how many ticks the drift became plain before the bearing did, and to the same side, counting
// from a dodge. The count stops at a search, after which her bearing is the search's doing.
fn head_start(reel: Reel, dodge: Size) -> Int? {
  search = searches_of(reel, reel.last_tick()).first_where(it => it.until > dodge)
  seen = reel.cheetah.seen[dodge..max(dodge, search?.from else reel.frames.size)]
  bearing = try seen.find_where(it => it.bearing.abs() >= plain_level)
  side = if seen[bearing].bearing < 0 { -1 } else { 1 }
  drift = try seen[..bearing].find_where(it => it.drift * side >= plain_level)
  bearing - drift
}

pub table Hint | text: Str {
  aim          | "Wire Bearing to Steering, with a positive strength, so that it turns toward her."
  lead         | "Wire Drift to Steering, with a positive strength. Turning until she stops sliding heads her off."
  flick        | "The body is slow to start a turn. Wire Drift to Tail, and a flick will throw it in sooner."
  pounce       | "Give her less time. Wire Size to Speed, so that it sprints as she gets near."
  brake        | "A slower cheetah turns tighter. Wire Off-center to Speed, with a negative strength."
  sharpen      | "You have the right wires. Try shorter delays, more drift, and a gentler sprint."
}

// The first idea that the wiring doesn't use yet.
pub fn hint_for(wiring: Wiring) -> Hint {
  if not feeds(wiring, :bearing, :steering) { return :aim }
  if not feeds(wiring, :drift, :steering) { return :lead }
  if not feeds(wiring, :drift, :tail) { return :flick }
  if not feeds(wiring, :size, :speed) { return :pounce }
  if strength_of(wiring, :off_center, :speed) >= 0 { return :brake }
  :sharpen
}

fn feeds(wiring: Wiring, signal: Signal, motor: Motor) -> Bool {
  strength_of(wiring, signal, motor) > 0
}

pub fn strength_of(wiring: Wiring, signal: Signal, motor: Motor) -> Int {
  wiring.on(Route { signal, motor })?.strength else 0
}
