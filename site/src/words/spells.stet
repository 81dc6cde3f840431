// Who was watched when, in a chase of the herd.
import ../rules/gazelles { Gazelle }
import ../rules/herd { HerdFrame }

// Changes of gazelle that come within this many ticks of each other are rapid.
const rapid_ticks = 25

// A run of ticks with the same gazelle. `until` is the first tick without her.
pub data Spell { gazelle: Gazelle, from: Size, until: Size }

pub fn spells_of(frames: [HerdFrame]) -> List<Spell> {
  var spells = List<Spell>()
  for tick, frame in frames {
    gazelle = frame.watched else continue
    if tick > 0 and frames[tick - 1].watched == gazelle {
      spells[spells.size - 1].until = tick + 1
    } else {
      spells.push(Spell { gazelle, from: tick, until: tick + 1 })
    }
  }

  spells
}

// Rapid changes that come back to a gazelle it has just left. `among` is in the tabs' order.
pub data Dither { from: Size, to: Size, changes: Int, among: List<Gazelle>, last: Gazelle }

// A tag is a good reason to change, so no dither runs across one. So is a search, if Search is on.
pub fn dithers_of(frames: [HerdFrame], searches: Bool) -> List<Dither> {
  spells = spells_of(frames)
  var dithers = List<Dither>(), first = 0
  for at, spell in spells {
    if at + 1 < spells.size and (not searches or spells[at + 1].from == spell.until) { continue }
    dithers.append(dithers_among(frames, spells[first..=at]))
    first = at + 1
  }

  dithers
}

fn dithers_among(frames: [HerdFrame], spells: [Spell]) -> List<Dither> {
  var dithers = List<Dither>(), first = 1
  for at in 1..spells.size {
    if at + 1 < spells.size and is_rapid(frames, spells[at], spells[at + 1]) { continue }
    (left, run) = (spells[first - 1].gazelle, spells[first..=at])
    among = Gazelle.all.filter(gazelle => run.any(it => it.gazelle == gazelle))
    if among.size > 1 and (run.size > among.size or among.has(left)) {
      (from, to) = (run[0].from, spells[at].from)
      dithers.push(Dither { from, to, changes: run.size, among, last: spells[at].gazelle })
    }

    first = at + 1
  }

  dithers
}

fn is_rapid(frames: [HerdFrame], spell: Spell, next: Spell) -> Bool {
  next.from - spell.from <= rapid_ticks
    and frames[next.from].score().tags == frames[spell.from].score().tags
}
