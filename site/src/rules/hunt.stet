// One release of the cheetah: a heat against each gazelle and a chase of the herd, all on one
// clock.
import ./gazelles { Gazelle }
import ./heat { Heat, is_touch, max_heat_ticks }
import ./herd { Herd }
import ./score { Score }
import ./wiring { Wiring }

pub type Hunt {
  pub readonly wiring: Wiring,
  pub readonly heats: List<Heat>,
  pub readonly herd: Herd,
}
  // There's one heat for each gazelle.
  claim @heats.size == Gazelle.all.size
  claim every at in 0..@heats.size { Int(@heats[at].gazelle) == at }
  // Every heat is run with the hunt's own wires, and so is the herd.
  claim every heat in @heats { heat.cheetah.wiring == @wiring }
  claim @herd.cheetah.wiring == @wiring
  // None of them is left half run, or left out.
  claim (@heats.all(heat => heat.ending() is not none) and @herd.ending() is not none)
    or (@herd.frames.size == 1 and every heat in @heats { heat.frames.size == 1 })

// Everyone at their marks.
pub fn Hunt.new(wiring: Wiring) -> Hunt {
  claim result.wiring == wiring and result.last_tick() == 0

  Hunt { wiring, heats: Gazelle.all.map(gazelle => Heat(gazelle, wiring)), herd: Herd(wiring) }
}

pub fn Hunt.played_out(wiring: Wiring) -> Hunt {
  claim result.wiring == wiring and result.is_over()

  Hunt {
    wiring,
    heats: Gazelle.all.map(gazelle => Heat.played_out(gazelle, wiring)),
    herd: Herd.played_out(wiring),
  }
}

pub fn Hunt.heat_of(self, gazelle: Gazelle) -> read Heat {
  claim result.gazelle == gazelle

  @heats[Int(gazelle)]
}

pub fn Hunt.last_tick(self) -> Int {
  claim every heat in @heats { heat.frames.size - 1 <= result }
  claim @herd.last_tick() <= result
  claim @herd.last_tick() == result or any heat in @heats { heat.frames.size - 1 == result }

  max(@heats.map(heat => heat.last_tick()).max() else 0, @herd.last_tick())
}

pub fn Hunt.is_over(self) -> Bool {
  @heats.all(heat => heat.ending() is not none) and @herd.ending() is not none
}

// The heats' score as it stands at a tick. The herd has its own.
pub fn Hunt.score_at(self, tick: Int) -> Score {
  // The score counts gazelles, so each gives one tag or none.
  claim result.tags == @heats.count(heat => ends_in_a_touch(heat, tick))
  claim 0 <= result.tags <= 6 and 0 <= result.ticks <= result.tags * max_heat_ticks
  claim result.ticks
    == @heats.sum(heat => if ends_in_a_touch(heat, tick) { heat.frames.size - 1 } else { 0 })

  var score = Score {}
  for heat in @heats {
    if heat.ending_by(tick) != :tagged { continue }
    score.tags += 1
    score.ticks += heat.last_tick()
  }

  score
}

pub fn Hunt.score(self) -> Score {
  // Every gazelle that was ever touched counts once, and no other counts.
  claim result.tags == @heats.count(has_a_touch)
  claim result.ticks == @heats.sum(heat => if has_a_touch(heat) { heat.frames.size - 1 } else { 0 })

  @score_at(@last_tick())
}

// Once the last chase is over, the scores on show are the ones that the logbook keeps.
pub proof fn score_settles(hunt: Hunt, tick: Int) {
  require tick >= hunt.last_tick()

  claim hunt.score_at(tick) == hunt.score()
  claim hunt.herd.score_at(tick) == hunt.herd.score()
}

spec fn has_a_touch(heat: Heat) -> Bool {
  any frame in heat.frames { is_touch(frame) }
}

spec fn ends_in_a_touch(heat: Heat, by_tick: Int) -> Bool {
  heat.frames.size - 1 <= by_tick and is_touch(heat.frames[heat.frames.size - 1])
}
