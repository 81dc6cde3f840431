// One heat: the cheetah after one gazelle, recorded tick by tick.
import ./cheetah { Cheetah, obey }
import ./dodges { choose_plan }
import ./ending { Ending, reach }
import ./heat_frame { HeatFrame }
import ./gazelles { Gazelle, dust_of, start_of, surface_at }
import ./grip { Surface }
import ./plan { Plan }
import ./runner { Runner, is_one_stride }
import ./search { her_side }
import ./sight { Signals, is_in_view, look }
import ./ticks { ticks_per_second }
import ./vector { Vector }
import ./wiring { Orders, Wiring }

// Its spring runs down after this many ticks.
pub const max_heat_ticks = 10 * ticks_per_second

pub type Heat {
  pub readonly gazelle: Gazelle,
  pub readonly cheetah: Cheetah,
  pub readonly frames: List<HeatFrame>,
}
  claim 1 <= @frames.size <= max_heat_ticks + 1 and @cheetah.seen.size == @frames.size
  // Whenever the gazelle was outside the field of view, nothing went into the wires.
  claim every tick in 0..@frames.size {
    is_in_view(@frames[tick].cheetah, @frames[tick].gazelle.position)
      or @cheetah.seen[tick] == Signals {}
  }
  // The last frame is of the cheetah as it is now.
  claim identical(@frames[@frames.size - 1].cheetah, @cheetah.body)
  claim identical(@frames[@frames.size - 1].tail, @cheetah.tail)
  claim identical(@frames[@frames.size - 1].sighting, @cheetah.sighting)
  // A tick's signals come from that tick's look and the one before it.
  claim every frame in @frames {
    identical(frame.sighting, look(frame.cheetah, frame.gazelle.position))
  }
  claim @cheetah.seen[0] == Signals.between(none, @frames[0].sighting)
  claim every tick in 1..@frames.size {
    @cheetah.seen[tick] == Signals.between(@frames[tick - 1].sighting, @frames[tick].sighting)
  }
  // The cheetah starts alike wherever she is, and after that it only does as its wiring says.
  claim identical(@frames[0].cheetah, Runner(Vector {}, 0.0)) and identical(@frames[0].tail, 0.0)
  claim every tick in 1..@frames.size {
    obeys(@cheetah.wiring.orders(@cheetah.seen[..tick]), @gazelle, @frames[tick - 1], @frames[tick])
  }
  // Each of the gazelle's plans follows from the frames before it, whatever the wiring is.
  claim identical(@frames[0].plan, Plan { aim: start_of(@gazelle).heading, pace: @gazelle.pace })
  claim every tick in 1..@frames.size {
    identical(@frames[tick].plan, choose_plan(@gazelle, tick - 1, @frames[tick - 1]))
  }
  // The gazelle starts from her mark, and runs by the plan that's recorded for each tick.
  claim identical(@frames[0].gazelle, start_of(@gazelle))
  claim every tick in 1..@frames.size { runs_by_plan(@gazelle, @frames[tick - 1], @frames[tick]) }
  // Each animal takes exactly one stride a tick, on the surface that's under it.
  claim every tick in 1..@frames.size { both_stride(@gazelle, @frames[tick - 1], @frames[tick]) }
  // The first touch ends the heat, so there's no second one, and none goes unnoticed.
  claim every tick in 0..@frames.size - 1 { not is_touch(@frames[tick]) }

spec fn under(runner: Runner, gazelle: Gazelle) -> Surface {
  surface_at(dust_of(gazelle), runner.position)
}

spec fn obeys(orders: Orders, gazelle: Gazelle, before: HeatFrame, after: HeatFrame) -> Bool {
  moved = obey(orders, before.cheetah, before.tail, under(before.cheetah, gazelle))
  identical((after.cheetah, after.tail), moved)
}

spec fn runs_by_plan(gazelle: Gazelle, before: HeatFrame, after: HeatFrame) -> Bool {
  identical(after.gazelle, after.plan.carried_out(before.gazelle, under(before.gazelle, gazelle)))
}

spec fn both_stride(gazelle: Gazelle, before: HeatFrame, after: HeatFrame) -> Bool {
  is_one_stride(before.cheetah, after.cheetah, under(before.cheetah, gazelle))
    and is_one_stride(before.gazelle, after.gazelle, under(before.gazelle, gazelle))
}

// A gazelle that has been out of view for more than 0.4 s can't be followed. Whatever its wires
// are, the cheetah moves as if it had none. With Search on it only turns to where it last saw her.
pub proof fn cannot_follow_the_unseen(heat: Heat, tick: Int) {
  require 1 <= tick < heat.frames.size
  require every earlier in max(0, tick - 21)..tick {
    not is_in_view(heat.frames[earlier].cheetah, heat.frames[earlier].gazelle.position)
  }

  spec orders = match (heat.cheetah.wiring.searches, her_side(heat.cheetah.seen[..tick])) {
    (false, _) => Orders {}
    (true, :left) => Orders { steering: -1000, speed: -500 }
    (true, :right) => Orders { steering: 1000, speed: -500 }
  }

  claim obeys(orders, heat.gazelle, heat.frames[tick - 1], heat.frames[tick])

  prove heat.cheetah.wiring.deliveries(heat.cheetah.seen[..tick]) == Orders {}
}

// A heat is the same, tick for tick, whatever the focus is.
pub proof fn heats_ignore_the_focus(one: Heat, other: Heat, tick: Int) {
  require one.gazelle == other.gazelle and one.cheetah.wiring.wires == other.cheetah.wiring.wires
  require one.cheetah.wiring.searches == other.cheetah.wiring.searches
  require 0 <= tick < min(one.frames.size, other.frames.size)

  claim identical(one.frames[..=tick], other.frames[..=tick])
  claim one.cheetah.seen[..=tick] == other.cheetah.seen[..=tick]

  if tick > 0 { heats_ignore_the_focus(one, other, tick - 1) }
}

// With Search on, it searches at just the ticks when she's out of view.
pub proof fn searches_when_she_is_unseen(heat: Heat, tick: Int) {
  require 0 <= tick < heat.frames.size

  spec is_seen = is_in_view(heat.frames[tick].cheetah, heat.frames[tick].gazelle.position)
  claim heat.cheetah.seen[tick].is_watching == is_seen
  claim (heat.cheetah.wiring.search(heat.cheetah.seen[..=tick]) is not none)
    == (heat.cheetah.wiring.searches and not is_seen)
}

// A heat is the same with Search on or off, up to and including its first tick without her in view.
pub proof fn search_waits_until_she_is_lost(one: Heat, other: Heat, tick: Int) {
  require one.gazelle == other.gazelle and one.cheetah.wiring.wires == other.cheetah.wiring.wires
  require 0 <= tick < min(one.frames.size, other.frames.size)
  require every earlier in 0..tick { one.frames[earlier].sighting is not none }

  claim identical(one.frames[..=tick], other.frames[..=tick])
  claim one.cheetah.seen[..=tick] == other.cheetah.seen[..=tick]

  if tick > 0 { search_waits_until_she_is_lost(one, other, tick - 1) }
}

// Both animals at their marks.
pub fn Heat.new(gazelle: Gazelle, wiring: Wiring) -> Heat {
  claim result.gazelle == gazelle and result.frames.size == 1
  claim result.cheetah.wiring == wiring

  prey = start_of(gazelle)
  var cheetah = Cheetah(wiring)
  cheetah.watch(prey.position)
  first = snapshot(cheetah, prey, Plan { aim: prey.heading, pace: gazelle.pace })
  Heat { gazelle, cheetah, frames: [first] }
}

pub fn Heat.played_out(gazelle: Gazelle, wiring: Wiring) -> Heat {
  claim result.gazelle == gazelle and result.last_tick() <= max_heat_ticks
  claim result.cheetah.wiring == wiring and result.ending() is not none

  var heat = Heat(gazelle, wiring)
  while heat.ending() is none { heat.advance() }
  heat
}

pub fn Heat.last_tick(self) -> Int { @frames.size - 1 }

// The frame of a tick. Once the heat is over, everything stays where it was.
pub fn Heat.at(self, tick: Int) -> HeatFrame { @frames[tick.clamp(0, @last_tick())] }

// How many meters the cheetah was short of a tag, at its nearest.
pub fn Heat.shortfall(self) -> F64 {
  var nearest = F64.infinity()
  for frame in @frames { nearest = min(nearest, frame.gap()) }
  max(0.0, nearest - reach)
}

pub fn is_touch(frame: HeatFrame) -> Bool {
  claim result == ((frame.gazelle.position - frame.cheetah.position).length() <= 1.0)

  frame.gap() <= reach
}

pub fn Heat.ending(self) -> Ending? {
  claim (result == :tagged) == is_touch(@frames[@last_tick()])
  claim if result is none { @last_tick() < max_heat_ticks }

  // A cheetah that can still see her gets its full ten seconds.
  claim if result == :wound_down { @last_tick() >= 500 }

  // It gives up after 1.2 s without a sight of her, or 3 s with Search on, and no sooner.
  spec wait = if @cheetah.wiring.searches { 150 } else { 60 }
  spec is_blind = every tick in max(0, @frames.size - wait)..@frames.size {
    @frames[tick].sighting is none
  }

  claim (result == :lost) == (is_blind and result != :tagged)

  if is_touch(@frames[@last_tick()]) { return :tagged }
  lately = @frames[max(0, @frames.size - @cheetah.wiring.patience())..]
  if lately.all(it => it.sighting is none) { return :lost }
  if @last_tick() >= max_heat_ticks { return :wound_down }
  none
}

// How it ended, if it had by this tick.
pub fn Heat.ending_by(self, tick: Int) -> Ending? {
  if tick >= @last_tick() { @ending() } else { none }
}

fn Heat.advance(edit self) {
  proved require @ending() is none

  claim @cheetah.wiring == old @cheetah.wiring
  claim @gazelle == old @gazelle and @frames.size == old @frames.size + 1
  claim every tick in 0..old @frames.size { identical(@frames[tick], old @frames[tick]) }
  claim identical(
    @frames[@last_tick()].plan,
    choose_plan(@gazelle, old @last_tick(), old @frames[@last_tick()]),
  )

  now = @at(@last_tick())
  dust = dust_of(@gazelle)
  plan = choose_plan(@gazelle, @last_tick(), now)
  prey = plan.carried_out(now.gazelle, surface_at(dust, now.gazelle.position))
  @cheetah.run(surface_at(dust, now.cheetah.position))
  @cheetah.watch(prey.position)
  @frames.push(snapshot(@cheetah, prey, plan))
}

fn snapshot(cheetah: Cheetah, gazelle: Runner, plan: Plan) -> HeatFrame {
  HeatFrame { cheetah: cheetah.body, tail: cheetah.tail, sighting: cheetah.sighting, gazelle, plan }
}
