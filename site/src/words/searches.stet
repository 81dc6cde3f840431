// When a cheetah searched, in any chase.
import ../rules/reel { Reel }
import ../rules/side { Side }
import ./groups { groups_of }

// A gazelle at the edge of the view comes and goes many times a second. The searches that make up
// such a flurry last at most this many ticks, and have at most this many between them.
const short_ticks = 25
const flurry_gap = 50

// `until` is the first tick without it.
pub data Search { side: Side, from: Size, until: Size }

// The searches that have begun by `now`. The last may still be going on.
pub fn searches_of(reel: Reel, now: Int) -> List<Search> {
  var searches = List<Search>()
  for tick in 0..reel.frames_by(now).size {
    side = reel.search_at(tick) else continue
    if searches.last()?.until == tick {
      searches[searches.size - 1].until = tick + 1
    } else {
      searches.push(Search { side, from: tick, until: tick + 1 })
    }
  }

  searches
}

// Two or more short searches, close together. `side` is none if they went both ways. `end` is the
// moment that the story gives: the first tick without them, or `now` if the last is still going on.
pub data Flurry { side: Side?, from: Size, end: Size, searches: Int }

pub fn flurries_of(searches: [Search], now: Size) -> List<Flurry> {
  groups_of(searches, are_close).filter(group => group.size > 1).map(group => {
    (first, last) = (group[0], group[group.size - 1])
    side: Side? = if group.all(it => it.side == first.side) { first.side } else { none }
    Flurry { side, from: first.from, end: min(last.until, now), searches: group.size }
  })
}

fn are_close(search: Search, next: Search) -> Bool {
  search.is_short() and next.is_short() and next.from - search.until <= flurry_gap
}

fn Search.is_short(self) -> Bool { @until - @from <= short_ticks }
