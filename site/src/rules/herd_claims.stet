// What's true of every tick of a chase of the herd.
part of herd

spec fn has_everyone(members: [Member]) -> Bool {
  members.size == 6 and every at in 0..6 { Int(members[at].gazelle) == at }
}

spec fn is_as_recorded(cheetah: Cheetah, frame: Frame) -> Bool {
  identical(frame.cheetah, cheetah.body)
    and identical(frame.tail, cheetah.tail)
    and identical(frame.sighting, cheetah.sighting)
}

spec fn starts(wiring: Wiring, first: Frame, signals: Signals) -> Bool {
  identical(first.cheetah, Runner(Vector {}, 0.0))
    and identical(first.tail, 0.0)
    and (every member in first.members { identical(member, Member(member.gazelle)) })
    and picks(wiring, none, first)
    and signals == Signals.between(none, first.sighting)
}

// The cheetah only does as its wiring says. Each gazelle runs by the tick before, in which there's
// nothing of the wires or of who's watched, and is then tagged if she's within reach.
spec fn runs(orders: Orders, tick: Int, before: Frame, after: Frame) -> Bool {
  require tick >= 1 and before.members.size == 6 and after.members.size == 6

  surface = surface_at(herd_dust, before.cheetah.position)
  identical((after.cheetah, after.tail), obey(orders, before.cheetah, before.tail, surface))
    and every at in 0..6 {
      moved = before.members[at].run(tick - 1, before.cheetah, before.members)
      identical(after.members[at], moved.met_by(after.cheetah, tick))
    }
}

// The last look only counts if it was at the same gazelle.
spec fn watches(wiring: Wiring, before: Frame, after: Frame, signals: Signals) -> Bool {
  require after.members.size == 6

  last_look = if after.watched == before.watched { before.sighting } else { none }
  picks(wiring, before.watched, after) and signals == Signals.between(last_look, after.sighting)
}

// It watches the gazelle that its focus chooses, and the sighting is of her.
spec fn picks(wiring: Wiring, had: Gazelle?, frame: Frame) -> Bool {
  require frame.members.size == 6

  frame.watched == wiring.focus.choose(frame.cheetah, frame.members.map(it => it.place()), had)
    and match frame.watched {
      some(gazelle) =>
        identical(frame.sighting, look(frame.cheetah, frame.members[Int(gazelle)].body.position))
      none => frame.sighting is none
    }
}

// All five signals are of one untagged gazelle in view, or all are zero. Whatever is compared with
// the tick before is compared with the same gazelle.
pub proof fn signals_are_of_one_gazelle(herd: Herd, tick: Int) {
  require 0 <= tick < herd.frames.size

  spec now = herd.frames[tick]
  claim if now.watched is none { herd.cheetah.seen[tick] == Signals {} }
  claim if now.watched is some(gazelle) {
    her = now.members[Int(gazelle)]
    is_same = tick > 0 and herd.frames[tick - 1].watched == gazelle
    last_look = if is_same { look_at(gazelle, herd.frames[tick - 1]) } else { none }
    her.tagged_at is none
      and is_in_view(now.cheetah, her.body.position)
      and herd.cheetah.seen[tick] == Signals.between(last_look, look_at(gazelle, now))
  }

  // It's never blind while there's someone to watch.
  claim every member in now.members {
    if member.tagged_at is none and is_in_view(now.cheetah, member.body.position) {
      now.watched is not none
    }
  }

  prove picks(herd.cheetah.wiring, if tick > 0 { herd.frames[tick - 1].watched } else { none }, now)
  if tick > 0 {
    spec before = herd.frames[tick - 1]

    // The last look was at whoever it had picked a tick before.
    prove picks(
      herd.cheetah.wiring,
      if tick > 1 { herd.frames[tick - 2].watched } else { none },
      before,
    )
  }
}

// With Search on, it searches at just the ticks when it has nobody to watch.
pub proof fn searches_with_nobody_to_watch(herd: Herd, tick: Int) {
  require 0 <= tick < herd.frames.size

  spec has_someone = herd.frames[tick].watched is not none
  claim herd.cheetah.seen[tick].is_watching == has_someone
  claim (herd.cheetah.wiring.search(herd.cheetah.seen[..=tick]) is not none)
    == (herd.cheetah.wiring.searches and not has_someone)

  signals_are_of_one_gazelle(herd, tick)
}

// The chase is the same with Search on or off, up to and including its first tick with nobody to
// watch.
pub proof fn search_waits_until_all_are_lost(one: Herd, other: Herd, tick: Int) {
  require one.cheetah.wiring.wires == other.cheetah.wiring.wires
  require one.cheetah.wiring.focus == other.cheetah.wiring.focus
  require 0 <= tick < min(one.frames.size, other.frames.size)
  require every earlier in 0..tick { one.frames[earlier].watched is not none }

  claim identical(one.frames[..=tick], other.frames[..=tick])
  claim one.cheetah.seen[..=tick] == other.cheetah.seen[..=tick]

  if tick > 0 {
    search_waits_until_all_are_lost(one, other, tick - 1)
    searches_with_nobody_to_watch(one, tick - 1)

    // It had someone to watch, so both get their wires' orders, and all the rest follows from
    // those.
    spec (before, now, twin) = (one.frames[tick - 1], one.frames[tick], other.frames[tick])
    spec orders = one.cheetah.wiring.orders(one.cheetah.seen[..tick])
    prove runs(orders, tick, before, now) and runs(orders, tick, before, twin)
    prove identical(now.cheetah, twin.cheetah) and identical(now.tail, twin.tail)
    prove identical(now.members, twin.members)
    prove watches(one.cheetah.wiring, before, now, one.cheetah.seen[tick])
    prove watches(other.cheetah.wiring, before, twin, other.cheetah.seen[tick])
  }
}

spec fn look_at(gazelle: Gazelle, frame: Frame) -> Sighting? {
  require frame.members.size == 6

  look(frame.cheetah, frame.members[Int(gazelle)].body.position)
}

spec fn all_stride(before: Frame, after: Frame) -> Bool {
  require before.members.size == 6 and after.members.size == 6

  strides(before.cheetah, after.cheetah)
    and every at in 0..6 { strides(before.members[at].body, after.members[at].body) }
}

spec fn strides(before: Runner, after: Runner) -> Bool {
  is_one_stride(before, after, surface_at(herd_dust, before.position))
}

// A gazelle is tagged at her first tick within a meter. No later touch changes that.
pub proof fn is_tagged_at_first_touch(herd: Herd, gazelle: Gazelle, tick: Int) {
  require 0 <= tick < herd.frames.size

  spec tagged_at = herd.frames[tick].members[Int(gazelle)].tagged_at
  claim if tagged_at is some(at) { 1 <= at <= tick and touches(herd.frames[at], Int(gazelle)) }
  claim every earlier in 1..(tagged_at else tick + 1) {
    not touches(herd.frames[earlier], Int(gazelle))
  }

  if tick > 0 { is_tagged_at_first_touch(herd, gazelle, tick - 1) }
}

spec fn tags_by_touch(tick: Int, before: Frame, after: Frame) -> Bool {
  require before.members.size == 6 and after.members.size == 6

  every at in 0..6 {
    earlier = before.members[at].tagged_at
    after.members[at].tagged_at
      == if earlier is none and touches(after, at) { some(tick) } else { earlier }
  }
}

spec fn touches(frame: Frame, at: Int) -> Bool {
  require 0 <= at < frame.members.size

  (frame.members[at].body.position - frame.cheetah.position).length() <= 1.0
}
