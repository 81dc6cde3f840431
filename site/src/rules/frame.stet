// One tick of any chase. The herd records these, and a Reel has them for a heat too.
import ./gazelles { Gazelle }
import ./member { Member }
import ./runner { Runner }
import ./score { Score }
import ./sight { Sighting }

// `sighting` is of the gazelle that's `watched`. The members are in the tabs' order.
pub data Frame {
  cheetah: Runner,
  tail: F64,
  watched: Gazelle?,
  sighting: Sighting?,
  members: List<Member>,
}

// The score as it stands in this frame. Its time is that of the last tag.
pub fn Frame.score(self) -> Score {
  // The score counts gazelles, so each gives one tag or none.
  claim result.tags == @members.count(it => it.tagged_at is not none)
  claim every member in @members {
    if member.tagged_at is some(tick) { tick <= result.ticks }
  }

  claim result.ticks == 0 or any member in @members { member.tagged_at == result.ticks }

  var score = Score {}
  for member in @members {
    tick = member.tagged_at else continue
    score = Score { tags: score.tags + 1, ticks: max(score.ticks, tick) }
  }

  score
}
