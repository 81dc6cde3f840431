// What a chase of the herd shows, and what to try next.
import ../rules/gazelles { Gazelle }
import ../rules/herd { Herd }
import ../rules/reel { Reel }
import ../rules/sight { view_range }
import ../rules/ticks { time_text }
import ./advice { Hint, hint_for, strength_of, with_searches }
import ./labels { names_text }
import ./spells { dithers_of }

// Says only what the recording shows.
pub fn herd_finding_of(herd: Herd) -> Text {
  score = herd.score()
  if herd.ending() == :tagged {
    return "The whole herd, in {time_text(score.ticks)}! Can you do it sooner, or watching another way?"
  }

  tally = match score.tags {
    0 => "It tagged none of the herd."
    1 => "It tagged one of the herd, at {time_text(score.ticks)}."
    else => "It tagged {score.tags} of the herd, the last at {time_text(score.ticks)}."
  }

  changes = dithers_of(herd.frames, herd.cheetah.wiring.searches).sum(it => it.changes)
  escape = with_searches(escape_of(herd), Reel.of_herd(herd))
  if changes == 0 { return "{tally} {escape}" }
  "{tally} It dithered, and {changes} quick changes of gazelle each blanked Drift. {escape}"
}

// How the untagged ones got away.
fn escape_of(herd: Herd) -> Text {
  last = herd.frames[herd.last_tick()]
  left = Gazelle.all.filter(it => last.members[Int(it)].tagged_at is none)
  if herd.ending() == :wound_down {
    return "Its spring ran down with {names_text(left)} still running."
  }

  last_seen = herd.frames.find_last_where(it => it.watched is not none)
    else panic("someone is in view from the marks")
  blind = herd.frames[last_seen + 1]
  near = left.filter(it => blind.members[Int(it)].facing(blind.cheetah).gap() <= view_range)
  time = time_text(last_seen + 1)
  if near.is_empty() {
    // It may yet have run into a gazelle that it never saw.
    who = if blind.score() == last.score() { "it hadn't tagged" } else { "who got away" }
    return "By {time} everyone {who} was too far off to see."
  }

  "At {time} it had nobody left in view, with {names_text(near)} beside or behind it."
}

// Any other hint is the same as for a heat.
pub type HerdHint = lock | slow_down | pace | tune | as_in_a_heat(Hint)

pub fn HerdHint.text(self) -> Text {
  match self {
    :lock => "Each change of gazelle starts its aim over. Choose Locked on, and it stays with one."
    :slow_down =>
      "The next gazelle is often off to one side. Wire Off-center to Speed, with a negative "
        + "strength, so that it slows down to turn."
    :pace => "A hard sprint carries it past the others, and a feeble one gives her time. Set Size to Speed "
      + "to about +50%."
    :tune => "You have the right wires. Try shorter delays, more drift, and each way of watching."
    :as_in_a_heat(hint) => hint.text
  }
}

pub fn herd_hint_for(herd: Herd) -> HerdHint {
  wiring = herd.cheetah.wiring
  has_dithered = not dithers_of(herd.frames, wiring.searches).is_empty()
  would_lock_help = wiring.focus != :locked_on and has_dithered
  match hint_for(wiring) {
    :aim => :as_in_a_heat(:aim)
    _ if would_lock_help => :lock
    :brake => :slow_down
    :sharpen => if 40 <= strength_of(wiring, :size, :speed) <= 60 { :tune } else { :pace }
    hint => :as_in_a_heat(hint)
  }
}
