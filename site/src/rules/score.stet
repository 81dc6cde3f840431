// How well a cheetah did, in the six heats or in the herd.
import json { Json }

// `ticks` settles a tie. For the heats it adds up how long the tags took, and for the herd it's the
// tick of the last tag.
pub data Score { tags: Int = 0, ticks: Int = 0 }
pub Score is Json

pub fn Score.beats(self, other: Score) -> Bool {
  claim result == ((@tags, other.ticks) > (other.tags, @ticks))

  @tags > other.tags or (@tags == other.tags and @ticks < other.ticks)
}
