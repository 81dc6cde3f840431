import ./cheetah { Cheetah }
import ./focus { Focus }
import ./heat { Heat }
import ./helpers { angle_from, champion, herder, readme_blueprint, tail_flicker, wired, wiring_of }
import ./herd { Herd }
import ./hunt { Hunt }
import ./reel { Reel, quarries }
import ./score { Score }
import ./vector { Vector }
import ./wiring { Orders, Wire, Wiring }

// The tick at which each search began, its side, and the tick at which it stopped.
fn searches_of(cheetah: Cheetah) -> List<(Int, Side, Int?)> {
  var found = List<(Int, Side, Int?)>()
  for tick in 1..cheetah.seen.size {
    before = cheetah.wiring.search(cheetah.seen[..tick])
    now = cheetah.wiring.search(cheetah.seen[..=tick])
    if before is none and now is some(side) { found.push((tick, side, none)) }
    if before is not none and now is none { found[found.size - 1].2 = tick }
  }

  found
}

test "the first cheetah comes round after Ziggy and Hook, and still tags only Dash" {
  hunt = Hunt.played_out(Wiring.straight_aim().with_search(true))
  expect hunt.score() == Score { tags: 1, ticks: 214 }
  expect searches_of(hunt.heat_of(:dash).cheetah).is_empty()
  expect searches_of(hunt.heat_of(:hook).cheetah)[0] == (125, :left, 178)

  ziggy = hunt.heat_of(:ziggy)
  expect searches_of(ziggy.cheetah)[0] == (133, :right, 262)
  expect ziggy.ending() == :wound_down and ziggy.last_tick() == 500
  unsought = Heat.played_out(:ziggy, Wiring.straight_aim())
  expect unsought.ending() == :lost and unsought.last_tick() == 192
}

test "a search wins Fibber's heat for a cheetah that would have given up" {
  (off, on) = (Hunt.played_out(tail_flicker()), Hunt.played_out(tail_flicker().with_search(true)))
  expect off.heat_of(:fibber).ending() == :lost and off.heat_of(:fibber).last_tick() == 325
  expect off.score() == Score { tags: 3, ticks: 472 }
  expect searches_of(on.heat_of(:fibber).cheetah) == [(266, :right, 287)]
  expect on.heat_of(:fibber).ending() == :tagged and on.heat_of(:fibber).last_tick() == 332
  expect on.score() == Score { tags: 4, ticks: 804 }
}

test "a search has Steering and Speed but not the tail, and hands them back to empty wires" {
  Cheetah { wiring, seen, .. } = Heat.played_out(:fibber, tail_flicker().with_search(true)).cheetah
  expect seen[261].drift != 0
  expect wiring.orders(seen[..=266])
    == Orders { steering: 1000, tail: seen[261].drift, speed: -500 }
  expect wiring.orders(seen[..=287]) == Orders {}
}

test "in the herd, it comes round to the left after Dusty" {
  (off, on) = (Herd.played_out(champion()), Herd.played_out(champion().with_search(true)))
  for herd in [off, on] {
    expect herd.score_at(277) == Score { tags: 3, ticks: 266 }
      and herd.frames[277].watched == :dusty
  }

  expect off.ending() == :lost and off.last_tick() == 337
  expect searches_of(on.cheetah)[0] == (278, :left, 312)
}

test "a cheetah that always has someone to watch scores the same with Search on" {
  hunt = Hunt.played_out(wiring_of(readme_blueprint).with_search(each(false, true)))
  expect hunt.score() == Score { tags: 6, ticks: 942 }
  expect hunt.herd.score() == Score { tags: 6, ticks: 381 }
}

fn watch_at(edit cheetah: Cheetah, degrees: F64, meters: F64 = 8.0) {
  cheetah.watch(Vector.toward(degrees.to_radians()) * meters)
}

test "it turns to where it last saw her, wherever she has gone since" {
  (last_seen, steering) = each((-70.0, -1000), (-0.1, -1000), (70.0, 1000))
  var cheetah = Cheetah(Wiring().with_search(true))
  watch_at(edit cheetah, -last_seen)
  watch_at(edit cheetah, last_seen)
  for unseen in [100.0, -100.0, 180.0] {
    watch_at(edit cheetah, unseen)
    expect cheetah.orders() == Orders { steering, speed: -500 }
  }
}

test "it turns right after a gazelle that was dead ahead, or that it never saw" {
  var cheetah = Cheetah(Wiring().with_search(true))
  if each(false, true) {
    watch_at(edit cheetah, -40.0)
    watch_at(edit cheetah, 0.0, meters: 29.9)
    expect cheetah.orders() == Orders {}
  }

  watch_at(edit cheetah, -10.0, meters: 30.1)
  expect cheetah.orders() == Orders { steering: 1000, speed: -500 }
}

// Most wirings never get near anyone, so some of these start from one that does.
fn drawn(has_aim: Bool, wires: [Wire], focus: Focus) -> Wiring {
  wired(if has_aim { herder().wires[..3] + wires } else { wires }).with_focus(focus)
}

// A plain account of README.md's rules for Search, which takes her side from the tracks.
test "in every chase, a search turns to her side at half brake, and gives up after 3 s" (
  has_aim: Bool,
  wires: List<Wire>,
  focus: Focus,
) {
  set_time_limit(120s)
  plain = drawn(has_aim, wires, focus)
  hunt = Hunt.played_out(plain.with_search(true))
  for reel in quarries.map(it => Reel(hunt, it)) {
    var last_seen = 0, was_on_the_left = false
    for tick, frame in reel.frames {
      var expected = plain.orders(reel.seen_by(tick))
      if frame.watched is some(gazelle) {
        line = reel.member_at(tick, gazelle).body.position - frame.cheetah.position
        bearing = angle_from(Vector.toward(frame.cheetah.heading), line) / 75.0.to_radians()
        (last_seen, was_on_the_left) = (tick, bearing <= -0.0005)
      } else {
        expected.steering = if was_on_the_left { -1000 } else { 1000 }
        expected.speed = -500
      }

      expect hunt.wiring.orders(reel.seen_by(tick)) == expected
      is_swept = frame.members.all(it => it.tagged_at is not none)
      limit = if reel.quarry == :herd { 1500 } else { 500 }
      expect (is_swept or tick == limit or tick == last_seen + 150) == (tick == reel.last_tick())
    }
  }
}

test "Search changes no frame up to the first with nobody to watch" (
  has_aim: Bool,
  wires: List<Wire>,
  focus: Focus,
) {
  set_time_limit(120s)
  plain = drawn(has_aim, wires, focus)
  (off, on) = (Hunt.played_out(plain), Hunt.played_out(plain.with_search(true)))
  for quarry in quarries {
    (one, other) = (Reel(off, quarry), Reel(on, quarry))
    blind = one.frames.find_where(it => it.watched is none) else 1500
    expect one.frames_by(blind) == other.frames_by(blind)
  }
}
