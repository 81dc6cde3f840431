import ./helpers { angle_from, expect_level, expect_within_grip, wire, wired }
import ./vector { Vector }
import ./wiring { Wire }

test "a heat ends in a tag, a lost gazelle or a spent spring" {
  expect Heat.played_out(:dash, Wiring.straight_aim()).ending() == :tagged

  blind = Heat.played_out(:dash, Wiring())
  expect blind.ending() == :lost and blind.frames.count(it => it.sighting is none) == 60

  timid = Heat.played_out(:dash, wired([wire(:bearing, :steering, 100), wire(:size, :speed, -200)]))
  expect timid.ending() == :wound_down and timid.last_tick() == 500
}

test "no track bends or quickens more than the ground under it allows" (
  gazelle: Gazelle,
  wires: List<Wire>,
) {
  wiring = wired([wire(:bearing, :steering, 100)] + wires).with_search(each(false, true))
  heat = Heat.played_out(gazelle, wiring)
  expect_within_grip(heat.frames.map(it => it.cheetah.position), dust_of(gazelle))
  expect_within_grip(heat.frames.map(it => it.gazelle.position), dust_of(gazelle))
}

test "a heat records a sighting just when the gazelle is inside the cone" (
  gazelle: Gazelle,
  wires: List<Wire>,
) {
  for frame in Heat.played_out(gazelle, wired(wires)).frames {
    ahead = frame.line().dot(Vector.toward(frame.cheetah.heading))
    is_inside = frame.gap() <= 30.0 and ahead >= frame.gap() * 75.0.to_radians().cos()
    expect (frame.sighting is not none) == is_inside
  }
}

test "a tag comes at the first tick within a meter" {
  heat = Heat.played_out(:dash, Wiring.straight_aim())
  expect heat.at(heat.last_tick()).gap() <= 1.0 < heat.at(heat.last_tick() - 1).gap()
}

test "the signals are what the tracks show" (gazelle: Gazelle, wires: List<Wire>) {
  heat = Heat.played_out(gazelle, wired([wire(:bearing, :steering, 100)] + wires))
  for tick, now in heat.frames {
    if now.sighting is none { continue }
    before = if heat.at(tick - 1).sighting is none { now } else { heat.at(tick - 1) }
    (size, last_size) = (2.0 * (0.75 / now.gap()).atan(), 2.0 * (0.75 / before.gap()).atan())
    nose = Vector.toward(now.cheetah.heading)

    signals = heat.cheetah.seen[tick]
    expect_level(signals.bearing, angle_from(nose, now.line()) / 75.0.to_radians())
    expect_level(signals.drift, angle_from(before.line(), now.line()) / 0.02)
    expect_level(signals.size, size / 0.5)
    expect_level(signals.looming, (size - last_size) / 0.02 / 0.5)
  }
}

test "the closing speed that gazelles go by is how fast the gap shrinks" {
  frames = Heat.played_out(Gazelle.all[each(0..6)], Wiring.straight_aim()).frames
  for tick in 1..frames.size {
    (before, now) = (frames[tick - 1].line(), frames[tick].line())
    a_moment_ago = now + (before - now) * 0.001
    expect frames[tick].closing_speed()
      .is_near((a_moment_ago.length() - now.length()) / 0.00002, 0.01)
  }
}

// The cheetah is held at its mark, with Dash ahead until a tick and then out of view on its left.
fn losing_her_after(last_seen: Int, searches: Bool) -> Heat {
  var cheetah = Cheetah(Wiring().with_search(searches)), frames = List<HeatFrame>()
  loop {
    degrees = if frames.size <= last_seen { -70.0 } else { -100.0 }
    prey = Runner(Vector.toward(degrees.to_radians()) * 8.0, 0.0)
    cheetah.watch(prey.position)
    frames.push(snapshot(cheetah, prey, Plan { aim: 0.0, pace: 0.0 }))
    heat = Heat { gazelle: :dash, cheetah, frames }
    if heat.ending() is not none { return heat }
  }
}

test "it gives up 3 s after it last saw her with Search on, unless its spring runs down first" {
  (last_seen, searches, ending, tick) = each(
    (200, true, Ending.lost, 350),
    (200, false, Ending.lost, 260),
    (400, true, Ending.wound_down, 500),
  )
  heat = losing_her_after(last_seen, searches)
  expect heat.ending() == ending and heat.last_tick() == tick
}
