import ./dodges { choose_plan }
import ./focus { Focus }
import ./helpers { angle_from, champion, expect_level, expect_within_grip, herder, wire, wired }
import ./wiring { Wire }

// The herd has to be the harder job. However it watches, the first cheetah may tag two at most, and
// the heats' champion five.
test "no wires tag nobody, the first cheetah two, the champion three, and with a brake five" {
  (wiring, tags) = each(
    (Wiring(), [0, 0, 0]),
    (Wiring.straight_aim(), [2, 0, 2]),
    (champion(), [3, 3, 3]),
    (herder(), [5, 5, 5]),
  )
  expect Focus.all.map(focus => Herd.played_out(wiring.with_focus(focus)).score().tags) == tags
}

// Most wirings lose the herd at once, so these start from one that doesn't.
fn pursued(wires: [Wire], focus: Focus, searches: Bool) -> Herd {
  wiring = wired(herder().wires + wires[..min(wires.size, 2)])
  Herd.played_out(wiring.with_focus(focus).with_search(searches))
}

fn line_to(frame: Frame, gazelle: Gazelle) -> Vector {
  frame.members[Int(gazelle)].body.position - frame.cheetah.position
}

// A plain account of README.md's rules for the herd, which goes only by the tracks.
test "the tags, the watch, the signals and the end are what the tracks show" (
  wires: List<Wire>,
  focus: Focus,
) {
  set_time_limit(120s)
  searches = each(false, true)
  herd = pursued(wires, focus, searches)
  var untagged = Gazelle.all.map(it => it)
  var score = Score {}
  var had: Gazelle? = none
  var last_seen = 0
  for tick, now in herd.frames {
    for gazelle in untagged.filter(it => line_to(now, it).length() <= 1.0) {
      untagged.retain(it => it != gazelle)
      score = Score { tags: score.tags + 1, ticks: tick }
    }

    nose = Vector.toward(now.cheetah.heading)
    in_view = untagged.filter(
      it => line_to(now, it).length() <= 30.0
        and angle_from(nose, line_to(now, it)).abs() <= 75.0.to_radians()
    )
    nearest = in_view.min_by(it => line_to(now, it).length())
    watched = match focus {
      :nearest => nearest
      :straight_ahead => in_view.min_by(it => angle_from(nose, line_to(now, it)).abs())
      :locked_on => if in_view.any(it => it == had) { had } else { nearest }
    }

    expect now.watched == watched and herd.score_at(tick) == score
    if watched is some(gazelle) {
      before = if had == gazelle { herd.frames[tick - 1] } else { now }
      expect_signals(herd.cheetah.seen[tick], nose, line_to(before, gazelle), line_to(now, gazelle))
      last_seen = tick
    } else {
      expect herd.cheetah.seen[tick] == Signals {}
    }

    had = watched
    is_over =
      untagged.is_empty() or tick == 1500 or tick == last_seen + (if searches { 150 } else { 60 })
    expect is_over == (tick == herd.last_tick())
  }
}

fn expect_signals(signals: Signals, nose: Vector, before: Vector, now: Vector) {
  (size, last_size) = (2.0 * (0.75 / now.length()).atan(), 2.0 * (0.75 / before.length()).atan())
  expect_level(signals.bearing, angle_from(nose, now) / 75.0.to_radians())
  expect_level(signals.drift, angle_from(before, now) / 0.02)
  expect_level(signals.size, size / 0.5)
  expect_level(signals.looming, (size - last_size) / 0.02 / 0.5)
}

test "no track in the herd bends or quickens more than the ground under it allows" (
  wires: List<Wire>,
  focus: Focus,
) {
  set_time_limit(120s)
  frames = pursued(wires, focus, each(false, true)).frames
  expect_within_grip(frames.map(it => it.cheetah.position), herd_dust)
  for at in 0..6 {
    expect_within_grip(frames.map(it => it.members[at].body.position), herd_dust)
  }
}

test "each gazelle plans as she would in a heat, and some dodge unwatched" {
  frames = Herd.played_out(herder()).frames
  var unwatched_dodges = 0
  for at, gazelle in Gazelle.all {
    hers = frames.map(it => it.members[at].facing(it.cheetah))
    for tick in 1..(frames[frames.size - 1].members[at].tagged_at else frames.size) {
      plan = hers[tick].plan
      expect plan == choose_plan(gazelle, tick - 1, hers[tick - 1])
      if plan.move != :flee and plan.since == tick - 1 and frames[tick - 1].watched != gazelle {
        unwatched_dodges += 1
      }
    }
  }

  expect unwatched_dodges > 0
}

test "a cheetah that hangs back runs its spring down at 30 s" {
  herd = Herd.played_out(wired([wire(:bearing, :steering, 100), wire(:size, :speed, -200)]))
  expect herd.ending() == :wound_down and herd.last_tick() == 1500
}

// Hook is 8 m ahead of a cheetah at the origin. The others are far behind, unless they're `near`.
fn around_the_cheetah(near: [(Gazelle, Vector)]) -> List<Member> {
  Gazelle.all.map(gazelle => {
    usual = Vector { x: if gazelle == :hook { 8.0 } else { -50.0 }, y: 0.0 }
    Member {
      ..Member(gazelle),
      body: Runner(near.first_where(it => it.0 == gazelle)?.1 else usual, 0.0),
    }
  })
}

fn meet(edit cheetah: Cheetah, members: [Member], tick: Int) -> Frame {
  look_over(edit cheetah, members.map(it => it.met_by(cheetah.body, tick)), :hook)
}

test "Fibber is tagged behind its shoulder while it watches Hook, and only once" {
  var cheetah = Cheetah(Wiring())
  first = meet(edit cheetah, around_the_cheetah([(:fibber, Vector.toward(2.0) * 0.9)]), 10)
  expect first.watched == :hook and first.score() == Score { tags: 1, ticks: 10 }
  expect meet(edit cheetah, first.members, 90).score() == Score { tags: 1, ticks: 10 }
}

test "two gazelles within a meter are two tags, and neither is watched" {
  var cheetah = Cheetah(Wiring())
  near = [(Gazelle.dash, Vector { x: 0.9, y: 0.0 }), (Gazelle.dusty, Vector { x: 0.5, y: 0.5 })]
  frame = meet(edit cheetah, around_the_cheetah(near), 10)
  expect frame.watched == :hook and frame.score() == Score { tags: 2, ticks: 10 }
}

test "with tags at 3.00 and 7.50 s, and nobody untagged in view after 8.00 s, it ends at 9.20 s" {
  var cheetah = Cheetah(Wiring()), frames = List<Frame>()
  var members = around_the_cheetah([(:dash, Vector { x: 12.0, y: 0.0 })])
  while frames.is_empty() or ending_of(frames, cheetah.wiring) is none {
    tick = frames.size
    if tick == 150 { members[Int(Gazelle.dash)].tagged_at = tick }
    if tick == 375 { members[Int(Gazelle.ziggy)].tagged_at = tick }
    if tick == 401 {
      members[Int(Gazelle.hook)].body = Runner(Vector { x: -8.0, y: 0.0 }, 0.0)
    }

    frames.push(meet(edit cheetah, members, tick))
  }

  score = frames[460].score()
  expect frames.size == 461 and ending_of(frames, cheetah.wiring) == :lost
  expect score == Score { tags: 2, ticks: 375 } and frames[250].score().tags == 1
  expect score.beats(Score { tags: 2, ticks: 400 }) and Score { tags: 3, ticks: 1000 }.beats(score)
}
