import ./chase { Chase }
import ./helpers { champion, wire, wired }
import ./wiring { Wiring }

// The plans of a chase, once each, leaving out plain running.
fn dodges(chase: Chase) -> List<Plan> {
  var found = List<Plan>()
  for tick, frame in chase.frames {
    if frame.plan.move != :flee and frame.plan.since == tick - 1 { found.push(frame.plan) }
  }

  found
}

fn against_straight_aim(gazelle: Gazelle) -> List<Plan> {
  dodges(Chase.played_out(gazelle, Wiring.straight_aim()))
}

test "aiming straight misses every gazelle that swerves, at any strength and any delay to 0.2 s" {
  set_time_limit(120s)
  for gazelle in Gazelle.all.filter(it => it != :dash) {
    for strength in 10..=200 by 10 {
      for delay in 2..=10 {
        wiring = wired([wire(:bearing, :steering, strength, delay: delay)])
        expect Chase.played_out(gazelle, wiring).ending() != :tagged
      }
    }
  }
}

test "one wiring can tag them all" {
  expect Gazelle.all.all(gazelle => Chase.played_out(gazelle, champion()).ending() == :tagged)
}

test "nobody dodges a cheetah that turns away" {
  shy = wired([wire(:bearing, :steering, -100)])
  expect Gazelle.all.all(gazelle => dodges(Chase.played_out(gazelle, shy)).is_empty())
}

test "Dash bolts, Hook swerves and Whirl circles" {
  (gazelle, move) = each((Gazelle.dash, Move.bolt), (:hook, :swerve), (:whirl, :circle))
  expect against_straight_aim(gazelle)[0].move == move
}

test "Ziggy cuts back, but only from a cheetah that follows her" {
  [zig, zag, ..] = against_straight_aim(:ziggy) else panic("she should swerve twice")
  expect zag.side == zig.side.opposite()

  unfollowed = dodges(Chase.played_out(:ziggy, Wiring()))
  expect unfollowed.size == 1
}

test "Hook turns from further off when the cheetah comes faster" {
  slow = Chase.played_out(:hook, Wiring.straight_aim())
  fast = Chase.played_out(:hook, wired([wire(:bearing, :steering, 100), wire(:size, :speed, 100)]))
  expect fast.at(dodges(fast)[0].since).gap() > slow.at(dodges(slow)[0].since).gap() + 0.5
}

test "Dusty turns once the cheetah is on dust" {
  chase = Chase.played_out(:dusty, Wiring.straight_aim())
  expect chase.at(dodges(chase)[0].since).cheetah.push.surface == :dust
}

test "Fibber goes back on her feint if it's believed, and carries on if it isn't" {
  chase = Chase.played_out(:fibber, Wiring.straight_aim())
  feint = dodges(chase)[0]
  expect feint.move == :feint

  // The same moment of the same chase, with the cheetah turning after her or holding its line.
  is_believed = each(true, false)
  turn = if is_believed { feint.side.sign } else { 0.0 }
  tick = feint.since + 21
  now = Frame {
    ..chase.at(tick),
    plan: feint,
    cheetah: chase.at(tick).cheetah.stride(:grass, 12.0, turn),
  }

  swerve = choose_plan(:fibber, chase.frames[..tick] + [now])
  expect swerve.move == :swerve and (swerve.side != feint.side) == is_believed
}
