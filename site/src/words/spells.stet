// Who was watched when, in a chase of the herd.
import ../rules/frame { Frame }
import ../rules/gazelles { Gazelle }
import ./groups { groups_of }

// Changes of gazelle that come within this many ticks of each other are rapid.
const rapid_ticks = 25

// A run of ticks with the same gazelle. `until` is the first tick without her.
pub data Spell { gazelle: Gazelle, from: Size, until: Size }

pub fn spells_of(frames: [Frame]) -> List<Spell> {
  var spells = List<Spell>()
  for tick, frame in frames {
    gazelle = frame.watched else continue
    if tick > 0 and frames[tick - 1].watched == gazelle {
      spells[spells.size - 1].until = tick + 1
    } else {
      spells.push(Spell { gazelle, from: tick, until: tick + 1 })
    }
  }

  spells
}

// The cheetah takes up a gazelle, at the start of the `taken` spell.
data Change { left: Spell, taken: Spell }

// Rapid changes that come back to a gazelle it has just left. `until` is the first tick after the
// last change, and `among` is in the tabs' order.
pub data Dither { from: Size, until: Size, changes: Int, among: List<Gazelle>, last: Gazelle }

// A tag is a good reason to change, so no dither runs across one. So is a search, if Search is on.
pub fn dithers_of(frames: [Frame], searches: Bool) -> List<Dither> {
  spells = spells_of(frames)
  var changes = List<Change>()
  for at in 1..spells.size {
    (left, taken) = (spells[at - 1], spells[at])
    has_searched = searches and left.until < taken.from
    if not has_searched { changes.push(Change { left, taken }) }
  }

  groups_of(changes, (change, next) => is_rapid(frames, change, next)).filter_map(dither_of)
}

// Whether the next change follows straight on from this one, soon and with no tag between.
fn is_rapid(frames: [Frame], change: Change, next: Change) -> Bool {
  (from, until) = (change.taken.from, next.taken.from)
  next.left == change.taken
    and until - from <= rapid_ticks
    and frames[until].score().tags == frames[from].score().tags
}

fn dither_of(changes: [Change]) -> Dither? {
  (first, last) = (changes[0], changes[changes.size - 1])
  among = Gazelle.all.filter(gazelle => changes.any(it => it.taken.gazelle == gazelle))
  comes_back = changes.size > among.size or among.has(first.left.gazelle)
  if among.size < 2 or not comes_back { return none }
  Dither {
    from: first.taken.from,
    until: last.taken.from + 1,
    changes: changes.size,
    among,
    last: last.taken.gazelle,
  }
}
