// Which gazelle of a herd the cheetah watches.
import ./gazelles { Gazelle }
import ./runner { Runner }
import ./sight { is_in_view, look }
import ./vector { Vector, turn_between }

pub table Focus  | label: Str {
  nearest        | "Nearest"
  straight_ahead | "Straight ahead"
  locked_on      | "Locked on"
}

// `places` has where each gazelle is, in the tabs' order, or none for one that's tagged. `had` is
// the one that it watched a tick before.
pub fn Focus.choose(self, eyes: Runner, places: [Vector?], had: Gazelle?) -> Gazelle? {
  require places.size == 6

  // It watches an untagged gazelle in view, whenever there is one.
  claim if result is some(chosen) { can_watch(eyes, places[Int(chosen)]) }
  claim if result is none {
    every place in places { not can_watch(eyes, place) }
  }

  spec is_locked = self == :locked_on and had is some(kept) and can_watch(eyes, places[Int(kept)])
  claim if is_locked { result == had }

  // Otherwise no other is nearer, or straighter ahead, and a tie goes to the earlier tab.
  claim if not is_locked and result is some(chosen) {
    every at, place in places {
      if can_watch(eyes, place) {
        (hers, other) = (how_far(self, eyes, places[Int(chosen)]), how_far(self, eyes, place))
        hers < other or (hers == other and Int(chosen) <= at)
      }
    }
  }

  if self == :locked_on and had is some(kept) {
    if @remoteness(eyes, places[Int(kept)]) is not none { return kept }
  }

  var chosen: Gazelle? = none, least = 0.0
  for at, gazelle in Gazelle.all {
    invariant if chosen is some(leader) {
      Int(leader) < at and @remoteness(eyes, places[Int(leader)]) == least
    }

    // The leader so far is the least remote, and the first of any equals.
    invariant every earlier in 0..at {
      if @remoteness(eyes, places[earlier]) is some(other) {
        chosen is some(leader) and (least < other or (least == other and Int(leader) <= earlier))
      }
    }

    remoteness = @remoteness(eyes, places[at]) else continue
    if chosen is none or remoteness < least { (chosen, least) = (gazelle, remoteness) }
  }

  chosen
}

// In radians from the nose or in meters. It's none for a gazelle that can't be watched.
fn Focus.remoteness(self, eyes: Runner, place: Vector?) -> F64? {
  claim (result is not none) == can_watch(eyes, place)
  claim if result is some(found) { found == how_far(self, eyes, place) }

  prey = try place
  seen = try look(eyes, prey)
  if self == :straight_ahead { seen.bearing.abs() } else { (prey - eyes.position).length() }
}

pub spec fn can_watch(eyes: Runner, place: Vector?) -> Bool {
  place is some(prey) and is_in_view(eyes, prey)
}

spec fn how_far(focus: Focus, eyes: Runner, place: Vector?) -> F64 {
  prey = place else return F64.infinity()
  line = prey - eyes.position
  match focus {
    :straight_ahead => turn_between(eyes.heading, line.angle()).abs()
    :nearest | :locked_on => line.length()
  }
}
