// One release of the cheetah: a heat against each gazelle and a chase of the herd, all on one
// clock.
import ./chase { Chase, is_touch, max_ticks }
import ./gazelles { Gazelle }
import ./herd { Herd }
import ./score { Score }
import ./wiring { Wiring }

pub type Hunt {
  pub readonly wiring: Wiring,
  pub readonly chases: List<Chase>,
  pub readonly herd: Herd,
}
  // There's one chase for each gazelle.
  claim @chases.size == Gazelle.all.size
  claim every at in 0..@chases.size { Int(@chases[at].gazelle) == at }
  // Every heat is run with the hunt's own wires, and so is the herd.
  claim every chase in @chases { chase.cheetah.wiring == @wiring }
  claim @herd.cheetah.wiring == @wiring
  // None of them is left half run, or left out.
  claim (@chases.all(chase => chase.ending() is not none) and @herd.ending() is not none)
    or (@herd.frames.size == 1 and every chase in @chases { chase.frames.size == 1 })

// Everyone at their marks.
pub fn Hunt.new(wiring: Wiring) -> Hunt {
  claim result.wiring == wiring and result.last_tick() == 0

  Hunt { wiring, chases: Gazelle.all.map(gazelle => Chase(gazelle, wiring)), herd: Herd(wiring) }
}

pub fn Hunt.played_out(wiring: Wiring) -> Hunt {
  claim result.wiring == wiring and result.is_over()

  Hunt {
    wiring,
    chases: Gazelle.all.map(gazelle => Chase.played_out(gazelle, wiring)),
    herd: Herd.played_out(wiring),
  }
}

pub fn Hunt.chase_of(self, gazelle: Gazelle) -> read Chase {
  claim result.gazelle == gazelle

  @chases[Int(gazelle)]
}

pub fn Hunt.last_tick(self) -> Int {
  claim every chase in @chases { chase.frames.size - 1 <= result }
  claim @herd.last_tick() <= result
  claim @herd.last_tick() == result or any chase in @chases { chase.frames.size - 1 == result }

  max(@chases.map(chase => chase.last_tick()).max() else 0, @herd.last_tick())
}

pub fn Hunt.is_over(self) -> Bool {
  @chases.all(chase => chase.ending() is not none) and @herd.ending() is not none
}

// The heats' score as it stands at a tick. The herd has its own.
pub fn Hunt.score_at(self, tick: Int) -> Score {
  // The score counts gazelles, so each gives one tag or none.
  claim result.tags == @chases.count(chase => ends_in_a_touch(chase, tick))
  claim 0 <= result.tags <= 6 and 0 <= result.ticks <= result.tags * max_ticks
  claim result.ticks
    == @chases.sum(chase => if ends_in_a_touch(chase, tick) { chase.frames.size - 1 } else { 0 })

  var score = Score {}
  for chase in @chases {
    if chase.ending_by(tick) != :tagged { continue }
    score.tags += 1
    score.ticks += chase.last_tick()
  }

  score
}

pub fn Hunt.score(self) -> Score {
  // Every gazelle that was ever touched counts once, and no other counts.
  claim result.tags == @chases.count(has_a_touch)
  claim result.ticks
    == @chases.sum(chase => if has_a_touch(chase) { chase.frames.size - 1 } else { 0 })

  @score_at(@last_tick())
}

// Once the last chase is over, the scores on show are the ones that the logbook keeps.
pub proof fn score_settles(hunt: Hunt, tick: Int) {
  require tick >= hunt.last_tick()

  claim hunt.score_at(tick) == hunt.score()
  claim hunt.herd.score_at(tick) == hunt.herd.score()
}

spec fn has_a_touch(chase: Chase) -> Bool {
  any frame in chase.frames { is_touch(frame) }
}

spec fn ends_in_a_touch(chase: Chase, by_tick: Int) -> Bool {
  chase.frames.size - 1 <= by_tick and is_touch(chase.frames[chase.frames.size - 1])
}
