// Coming round to look for a gazelle that's out of view. A search goes by the signals so far, so it
// knows where she was last seen, and not where she is.
import ./side { Side }
import ./sight { Level, Signals, full_level }

// What Speed is told during a search.
pub const search_speed = -full_level / 2

pub fn search_steering(side: Side) -> Level {
  if side == :left { -full_level } else { full_level }
}

// The side that it last saw her on. If neither side is hers, it's the right.
pub fn her_side(seen: [Signals]) -> Side {
  claim every at in 0..seen.size {
    if is_last_look(seen, at) { (result == :left) == (seen[at].bearing < 0) }
  }

  claim if seen.all(it => not it.is_watching) { result == :right }

  last_look = seen.find_last_where(it => it.is_watching) else return :right
  if seen[last_look].bearing < 0 { :left } else { :right }
}

pub spec fn is_last_look(seen: [Signals], at: Int) -> Bool {
  0 <= at < seen.size
    and seen[at].is_watching
    and every later in at + 1..seen.size { not seen[later].is_watching }
}
