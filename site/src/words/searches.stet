// When a cheetah searched, in any chase.
import ../rules/frame { Side }
import ../rules/reel { Reel }

// A gazelle at the edge of the view comes and goes many times a second. The searches that make up
// such a flurry last at most this many ticks, and have at most this many between them.
const short_ticks = 25
const flurry_gap = 50

// `until` is the first tick without it.
pub data Search { side: Side, from: Size, until: Size }

// The searches up to a tick. The last may still be going on.
pub fn searches_of(reel: Reel, until: Int) -> List<Search> {
  var searches = List<Search>()
  for tick in 0..reel.until(until).size {
    side = reel.search_at(tick) else continue
    if searches.last()?.until == tick {
      searches[searches.size - 1].until = tick + 1
    } else {
      searches.push(Search { side, from: tick, until: tick + 1 })
    }
  }

  searches
}

// Two or more short searches, close together. `side` is none if they went both ways. `until` is
// the first tick without them, or `now` if the last is still going on.
pub data Flurry { side: Side?, from: Size, until: Size, searches: Int }

pub fn flurries_of(searches: [Search], now: Size) -> List<Flurry> {
  var flurries = List<Flurry>(), first = 0
  for at, search in searches {
    if at + 1 < searches.size and are_close(search, searches[at + 1]) { continue }
    run = searches[first..=at]
    if run.size > 1 {
      side: Side? = if run.all(it => it.side == search.side) { search.side } else { none }
      until = min(search.until, now)
      flurries.push(Flurry { side, from: run[0].from, until, searches: run.size })
    }

    first = at + 1
  }

  flurries
}

fn are_close(search: Search, next: Search) -> Bool {
  search.is_short() and next.is_short() and next.from - search.until <= flurry_gap
}

fn Search.is_short(self) -> Bool { @until - @from <= short_ticks }

// The toymaker's account of a miss, with what came of any searches.
pub fn with_searches(account: Str, miss: Reel) -> Text {
  searches = searches_of(miss, miss.last_tick())
  last = searches.last() else return account
  is_only = searches.size == 1
  times = match searches.size {
    1 => "once"
    2 => "twice"
    else => "{searches.size} times"
  }

  outcome = if last.until <= miss.last_tick() {
    whom = if miss.quarry == :herd { "someone" } else { "her" }
    if is_only { "saw {whom} again" } else { "saw {whom} each time" }
  } else if miss.ending == :wound_down {
    "was still looking at the end"
  } else if is_only {
    "found nobody"
  } else {
    "the last time found nobody"
  }

  "{account} It searched {times}, and {outcome}."
}
