import ../rules/gazelles { Gazelle }
import ../rules/helpers { tail_flicker, wire, wired }
import ../rules/hunt { Hunt }
import ../rules/wiring { Delay, Wire }

fn follow(hint: Hint) -> List<Wire> {
  match hint {
    :aim => [wire(:bearing, :steering, 100)]
    :lead => [wire(:drift, :steering, 100)]
    :flick => [wire(:drift, :tail, 100)]
    :pounce => [wire(:size, :speed, 100)]
    :brake => [wire(:off_center, :speed, -100)]
    :sharpen => [
      wire(:drift, :steering, 130, delay: 3),
      wire(:drift, :tail, 130, delay: 3),
      wire(:size, :speed, 60, delay: 3),
    ]
  }
}

test "a player who follows the hints never scores less, and ends with all six" {
  var wiring = Wiring(), scores = List<Int>()
  for hint in Hint.all {
    expect hint_for(wiring) == hint
    wiring = wired(wiring.wires + follow(hint))
    scores.push(Hunt.played_out(wiring).score().tags)
  }

  expect scores == [1, 2, 3, 3, 5, 6]
}

test "a finding names what happened" {
  // Counting from Ziggy's swerve, her drift is plain at tick 9 and her bearing at tick 26.
  late = finding_of(Heat.played_out(:ziggy, Wiring.straight_aim()))
  expect late.starts_with("Ziggy was sliding sideways 0.34 s before")

  shy = Heat.played_out(:hook, wired([wire(:bearing, :steering, -100)]))
  expect finding_of(shy) == "It never got near enough to make Hook dodge."

  sliding = Heat.played_out(:dusty, wired(follow(:aim) + follow(:lead)))
  ticks = sliding.frames.count(it => it.plan.since > 0 and it.cheetah.push.load() > 0.999999)
  expect finding_of(sliding)
    .starts_with("After Dusty's first dodge it skidded for {time_text(ticks)}")
  expect finding_of(sliding).ends_with("she left its field of view.")
}

test "a finding says what came of a search, and which skids were its doing" {
  late = finding_of(Heat.played_out(:ziggy, Wiring.straight_aim().with_search(true)))
  expect late
    == finding_of(Heat.played_out(:ziggy, Wiring.straight_aim()))
      + " It searched once, and saw her again."

  expect finding_of(Heat.played_out(:dusty, tail_flicker().with_search(true)))
    == "After Dusty's first dodge it skidded for 4.70 s in all, 0.42 s of it while searching, and "
      + "its spring ran down. It searched twice, and saw her each time."
}

test "aiming isn't blamed when nothing aims, or when she never swerves" {
  (gazelle, wires) = each(
    (Gazelle.hook, [wire(:off_center, :tail, -200, delay: 16)][..]),
    (
      Gazelle.dash,
      [wire(:bearing, :steering, 130, delay: 17), wire(:bearing, :speed, -140, delay: 13)][..],
    ),
  )
  expect finding_of(Heat.played_out(gazelle, wired(wires)))
    .starts_with("After {gazelle.label}'s first dodge")
}

// Most wirings never get near her, so some of these start from one that does.
test "all that a finding says is borne out by the wires and the tracks" (
  gazelle: Gazelle,
  has_aim: Bool,
  wires: List<Wire>,
) {
  searches = each(false, true)
  wiring = wired(if has_aim { follow(:aim) + wires } else { wires }).with_search(searches)
  heat = Heat.played_out(gazelle, wiring)
  (frames, finding) = (heat.frames, finding_of(heat))
  (first, last) = (frames[0], frames[frames.size - 1])
  dodged = frames[(frames.find_where(it => it.plan.move != :flee) else frames.size)..]

  expect finding.starts_with("It tagged") == (last.gap() <= 1.0)
  if finding.contains("never got near") { expect dodged.is_empty() }
  if finding.contains("Aiming at") {
    expect wiring.wires.any(it => it.route.label() == "Bearing → Steering" and it.strength > 0)
    expect frames.any(it => not it.gazelle.heading.is_near(first.gazelle.heading, 1e-9))
  }

  skids = dodged.count(it => it.cheetah.push.is_skidding)
  if finding.contains("grip to spare") { expect skids == 0 }
  if finding.contains("skidded") { expect finding.contains("skidded for {time_text(skids)}") }
  if finding.contains("left its field of view") { expect last.sighting is none }
  if finding.contains("spring ran down") { expect frames.size == 501 }

  var losses = 0, blind_skids = 0
  for tick in 1..frames.size {
    (before, now) = (frames[tick - 1], frames[tick])
    if before.sighting is not none and now.sighting is none { losses += 1 }
    if before.sighting is none
        and now.cheetah.push.is_skidding
        and tick >= frames.size - dodged.size {
      blind_skids += 1
    }
  }

  expect finding.contains("search") == (searches and losses > 0 and last.gap() > 1.0)
  if not finding.contains("search") { return }
  times = if losses == 1 { "once" } else if losses == 2 { "twice" } else { "{losses} times" }
  expect finding.contains("It searched {times},")
  expect finding.contains("and saw her") == (last.sighting is not none)
  expect finding.contains("found nobody")
    == frames[frames.size - 150..].all(it => it.sighting is none)
  if finding.contains("skidded") and blind_skids > 0 {
    expect finding.contains("{time_text(blind_skids)} of it while searching")
  }

  // It saw her all the way from her dodge until her bearing was plain.
  if finding.contains("Aiming at") {
    in_view = dodged[..dodged.find_where(it => it.sighting is none) else dodged.size]
    expect in_view.any(it => (it.sighting?.bearing else 0.0).abs() > 18.7.to_radians())
  }
}

test "a lead runs from her drift to her bearing on the same side" {
  (gazelle, strength, delay, lead) = each(
    (Gazelle.ziggy, 100, 5, "0.34 s"),
    (Gazelle.hook, 100, 5, "0.38 s"),
    (Gazelle.whirl, 100, 5, "0.40 s"),
    (Gazelle.dusty, 100, 5, "0.40 s"),
    (Gazelle.fibber, 100, 5, "0.36 s"),
    (Gazelle.dusty, 70, 10, "0.44 s"),
    (Gazelle.fibber, 40, 17, "0.40 s"),
  )
  heat = Heat.played_out(gazelle, wired([wire(:bearing, :steering, strength, delay: delay)]))
  expect finding_of(heat).starts_with("{gazelle.label} was sliding sideways {lead} before")
}

// Steps through the replay from her first dodge, as a player would with an eye on the board.
fn lead_on_the_board(reel: Reel) -> Int? {
  dodge = try reel.frames.find_where(it => it.members[0].plan.move != :flee)
  if reel.at(dodge).members[0].plan.move == :bolt { return none }
  var slid_left: Int? = none, slid_right: Int? = none
  for tick in dodge..reel.frames.size {
    if reel.search_at(tick) is not none { return none }
    now = reel.cheetah.seen[tick]
    if now.bearing <= -250 { return tick - (try slid_left) }
    if now.bearing >= 250 { return tick - (try slid_right) }
    if now.drift <= -250 and slid_left is none { slid_left = tick }
    if now.drift >= 250 and slid_right is none { slid_right = tick }
  }

  none
}

test "a cheetah that only aims is given the lead that the board shows, or none if it shows none" (
  strength: u8,
  delay: Delay,
  others: List<Wire>,
  searches: Bool,
) {
  aim = wire(:bearing, :steering, 10 + Int(strength) % 20 * 10, delay: delay)
  wiring = wired([aim][..] + others.filter(it => it.route.motor != :steering)).with_search(searches)
  for gazelle in Gazelle.all {
    heat = Heat.played_out(gazelle, wiring)
    if heat.ending() != :tagged and lead_on_the_board(Reel.of_heat(heat)) is some(ticks) {
      expect finding_of(heat).contains("sliding sideways {time_text(ticks)} before")
    } else {
      expect not finding_of(heat).contains("sliding")
    }
  }
}
