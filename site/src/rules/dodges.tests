import ./heat { Heat }
import ./helpers { champion, wire, wired, wiring_of }
import ./vector { Vector }
import ./wiring { Wire, Wiring }

// The plans of a heat, once each, leaving out plain running.
fn dodges(heat: Heat) -> List<Plan> {
  var found = List<Plan>()
  for tick, frame in heat.frames {
    if frame.plan.move != :flee and frame.plan.since == tick - 1 { found.push(frame.plan) }
  }

  found
}

fn against_straight_aim(gazelle: Gazelle) -> List<Plan> {
  dodges(Heat.played_out(gazelle, Wiring.straight_aim()))
}

test "aiming straight misses every gazelle that swerves, at any strength and any delay to 0.2 s" {
  set_time_limit(120s)
  for gazelle in Gazelle.all.filter(it => it != :dash) {
    for strength in 10..=200 by 10 {
      for delay in 2..=10 {
        wiring = wired([wire(:bearing, :steering, strength, delay: delay)])
        expect Heat.played_out(gazelle, wiring).ending() != :tagged
      }
    }
  }
}

test "one wiring can tag them all" {
  expect Gazelle.all.all(gazelle => Heat.played_out(gazelle, champion()).ending() == :tagged)
}

test "nobody dodges a cheetah that turns away" {
  shy = wired([wire(:bearing, :steering, -100)])
  expect Gazelle.all.all(gazelle => dodges(Heat.played_out(gazelle, shy)).is_empty())
}

test "Dash bolts, Hook swerves and Whirl circles" {
  (gazelle, move) = each((Gazelle.dash, Move.bolt), (:hook, :swerve), (:whirl, :circle))
  expect against_straight_aim(gazelle)[0].move == move
}

test "Ziggy cuts back, but only from a cheetah that follows her" {
  [zig, zag, ..] = against_straight_aim(:ziggy) else panic("she should swerve twice")
  expect zag.side == zig.side.opposite()

  unfollowed = dodges(Heat.played_out(:ziggy, Wiring()))
  expect unfollowed.size == 1
}

test "Hook turns from further off when the cheetah comes faster" {
  slow = Heat.played_out(:hook, Wiring.straight_aim())
  fast = Heat.played_out(:hook, wired([wire(:bearing, :steering, 100), wire(:size, :speed, 100)]))
  expect fast.at(dodges(fast)[0].since).gap() > slow.at(dodges(slow)[0].since).gap() + 0.5
}

test "Dusty turns once the cheetah is on dust" {
  heat = Heat.played_out(:dusty, Wiring.straight_aim())
  expect heat.at(dodges(heat)[0].since).cheetah.push.surface == :dust
}

test "Dusty turns on grass too, but not before the cheetah is within two meters" {
  sprinter = wiring_of("bearing.steering.90.5~drift.steering.80.5~size.speed.190.5")
  heat = Heat.played_out(:dusty, sprinter)
  turn = dodges(heat)[0].since
  expect heat.at(turn).cheetah.push.surface == :grass
  expect heat.at(turn).gap() < 2.0 <= heat.at(turn - 1).gap()
}

test "Fibber goes back on her feint if it's believed, and carries on if it isn't" {
  heat = Heat.played_out(:fibber, Wiring.straight_aim())
  feint = dodges(heat)[0]
  expect feint.move == :feint

  // The same moment of the same heat, with the cheetah turning after her or holding its line.
  is_believed = each(true, false)
  turn = if is_believed { feint.side.sign } else { 0.0 }
  tick = feint.since + 21
  now = HeatFrame {
    ..heat.at(tick),
    plan: feint,
    cheetah: heat.at(tick).cheetah.stride(:grass, 12.0, turn),
  }

  swerve = choose_plan(:fibber, tick, now)
  expect swerve.move == :swerve and (swerve.side != feint.side) == is_believed
}

// Most wirings never get near her, so these start from one that does.
fn pursued(gazelle: Gazelle, wires: [Wire]) -> Heat {
  Heat.played_out(gazelle, wired([wire(:bearing, :steering, 100)] + wires))
}

test "Dash's track is straight, whatever chases her" (wires: List<Wire>) {
  frames = pursued(:dash, wires).frames
  start = frames[0].gazelle
  across = Vector.toward(start.heading + 90.0.to_radians())
  expect frames.all(it => (it.gazelle.position - start.position).dot(across).abs() < 1e-9)
}

test "a dodge that's kept up for 0.4 s has turned her to the side that it names" (
  wires: List<Wire>,
) {
  for gazelle in Gazelle.all.filter(it => it != :dash) {
    heat = pursued(gazelle, wires)
    for tick, frame in heat.frames {
      if frame.plan.move == :flee or tick - frame.plan.since < 20 { continue }
      turned = frame.gazelle.heading - heat.at(frame.plan.since).gazelle.heading
      expect turned * frame.plan.side.sign > 5.0.to_radians()
    }
  }
}

test "once she has slowed, Whirl circles more tightly than a cruising cheetah could" (
  wires: List<Wire>,
) {
  for tick, frame in pursued(:whirl, wires).frames {
    if frame.plan.move != :circle or tick - frame.plan.since < 25 { continue }
    radius = frame.gazelle.speed / frame.gazelle.turn_rate.abs()
    expect radius < 12.0 * 12.0 / frame.gazelle.push.surface.grip
  }
}
