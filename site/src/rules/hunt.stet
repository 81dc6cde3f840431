// One release of the cheetah: a heat against each gazelle, all on one clock, and their score.
import json { Json }
import ./chase { Chase, is_touch }
import ./gazelles { Gazelle }
import ./wiring { Wiring }

pub type Hunt { pub readonly wiring: Wiring, pub readonly chases: List<Chase> }
  // There's one chase for each gazelle.
  claim @chases.size == Gazelle.all.size
  claim every at in 0..@chases.size { Int(@chases[at].gazelle) == at }

// Everyone at their marks.
pub fn Hunt.new(wiring: Wiring) -> Hunt {
  Hunt { wiring, chases: Gazelle.all.map(gazelle => Chase(gazelle, wiring)) }
}

pub fn Hunt.played_out(wiring: Wiring) -> Hunt {
  Hunt { wiring, chases: Gazelle.all.map(gazelle => Chase.played_out(gazelle, wiring)) }
}

pub fn Hunt.chase_of(self, gazelle: Gazelle) -> read Chase {
  claim result.gazelle == gazelle

  @chases[Int(gazelle)]
}

pub fn Hunt.last_tick(self) -> Int { @chases.map(chase => chase.last_tick()).max() else 0 }

// `ticks` adds up how long the tags took, and settles a tie.
pub data Score { tags: Int = 0, ticks: Int = 0 }
pub Score is Json

pub fn Score.beats(self, other: Score) -> Bool {
  @tags > other.tags or (@tags == other.tags and @ticks < other.ticks)
}

// The score as it stands at a tick.
pub fn Hunt.score_at(self, tick: Int) -> Score {
  // The score counts gazelles, so each gives one tag or none.
  claim result.tags == @chases.count(chase => ends_in_a_touch(chase, tick))
  claim result.tags <= 6

  var score = Score {}
  for chase in @chases {
    if chase.ending_by(tick) != :tagged { continue }
    score.tags += 1
    score.ticks += chase.last_tick()
  }

  score
}

pub fn Hunt.score(self) -> Score { @score_at(@last_tick()) }

spec fn ends_in_a_touch(chase: Chase, by_tick: Int) -> Bool {
  chase.frames.size - 1 <= by_tick and is_touch(chase.frames[chase.frames.size - 1])
}
