// The cheetah after all six gazelles at once, recorded tick by tick.
import ./cheetah { Cheetah, obey }
import ./ending { Ending }
import ./frame { Frame }
import ./gazelles { Gazelle, herd_dust, surface_at }
import ./member { Member }
import ./runner { Runner, is_one_stride }
import ./score { Score }
import ./sight { Sighting, Signals, is_in_view, look }
import ./ticks { ticks_per_second }
import ./vector { Vector }
import ./wiring { Orders, Wiring }

part herd_claims

pub const max_herd_ticks = 30 * ticks_per_second

pub type Herd { pub readonly cheetah: Cheetah, pub readonly frames: List<Frame> }
  claim 1 <= @frames.size <= max_herd_ticks + 1 and @cheetah.seen.size == @frames.size
  claim every frame in @frames { has_everyone(frame.members) }
  claim is_as_recorded(@cheetah, @frames[@frames.size - 1])
  // Everyone starts from their marks, and each later tick follows from the one before it.
  claim starts(@cheetah.wiring, @frames[0], @cheetah.seen[0])
  claim every tick in 1..@frames.size {
    runs(@cheetah.wiring.orders(@cheetah.seen[..tick]), tick, @frames[tick - 1], @frames[tick])
  }
  claim every tick in 1..@frames.size {
    watches(@cheetah.wiring, @frames[tick - 1], @frames[tick], @cheetah.seen[tick])
  }
  // Every animal takes exactly one stride a tick, on the surface that's under it.
  claim every tick in 1..@frames.size { all_stride(@frames[tick - 1], @frames[tick]) }
  // Only a touch tags a gazelle, and nothing takes a tag away or gives her another.
  claim every member in @frames[0].members { member.tagged_at is none }
  claim every tick in 1..@frames.size { tags_by_touch(tick, @frames[tick - 1], @frames[tick]) }
  // It never runs on past its end.
  claim every tick in 1..@frames.size { ending_of(@frames[..tick], @cheetah.wiring) is none }

// Everyone at their marks.
pub fn Herd.new(wiring: Wiring) -> Herd {
  claim result.cheetah.wiring == wiring and result.frames.size == 1

  var cheetah = Cheetah(wiring)
  first = look_over(edit cheetah, Gazelle.all.map(gazelle => Member(gazelle)), none)
  Herd { cheetah, frames: [first] }
}

pub fn Herd.played_out(wiring: Wiring) -> Herd {
  claim result.cheetah.wiring == wiring and result.ending() is not none

  var herd = Herd(wiring)
  while herd.ending() is none { herd.advance() }
  herd
}

pub fn Herd.last_tick(self) -> Int { @frames.size - 1 }

pub fn Herd.ending(self) -> Ending? { ending_of(@frames, @cheetah.wiring) }

fn ending_of(frames: [Frame], wiring: Wiring) -> Ending? {
  require frames.size >= 1

  spec is_swept = every member in frames[frames.size - 1].members { member.tagged_at is not none }
  spec wait = if wiring.searches { 150 } else { 60 }
  spec is_blind = every tick in max(0, frames.size - wait)..frames.size {
    frames[tick].watched is none
  }

  claim (result == :tagged) == is_swept
  claim (result == :lost) == (is_blind and not is_swept)
  claim (result is none) == (not is_swept and not is_blind and frames.size <= 1500)

  if frames[frames.size - 1].members.all(it => it.tagged_at is not none) { return :tagged }
  if frames[max(0, frames.size - wiring.patience())..].all(it => it.watched is none) {
    return :lost
  }

  if frames.size > max_herd_ticks { return :wound_down }
  none
}

fn Herd.advance(edit self) {
  proved require @ending() is none

  claim @cheetah.wiring == old @cheetah.wiring and @frames.size == old @frames.size + 1

  (tick, now) = (@frames.size, @frames[@last_tick()])
  @cheetah.run(surface_at(herd_dust, now.cheetah.position))
  members =
    now.members.map(it => it.run(tick - 1, now.cheetah, now.members).met_by(@cheetah.body, tick))
  @frames.push(look_over(edit @cheetah, members, now.watched))
}

// The cheetah picks a gazelle and watches her. The tags come first, so one that has just been
// tagged is never picked.
fn look_over(edit cheetah: Cheetah, take members: List<Member>, had: Gazelle?) -> Frame {
  require members.size == 6

  watched = cheetah.wiring.focus.choose(cheetah.body, members.map(it => it.place()), had)
  prey = watched.map(it => members[Int(it)].body.position)
  if watched == had and prey is some(place) {
    cheetah.watch(place)
  } else {
    cheetah.watch_afresh(prey)
  }

  Frame { cheetah: cheetah.body, tail: cheetah.tail, watched, sighting: cheetah.sighting, members }
}

pub fn Herd.score_at(self, tick: Int) -> Score { @frames[tick.clamp(0, @last_tick())].score() }
pub fn Herd.score(self) -> Score { @score_at(@last_tick()) }
