import ../rules/focus { Focus }
import ../rules/helpers { champion, herder, wire, wired }
import ../rules/vector { Vector }
import ../rules/wiring { Wire, Wiring }

fn follow(hint: HerdHint, wiring: Wiring) -> Wiring {
  added: List<Wire> = match hint {
    :lock => return wiring.with_focus(:locked_on)
    :as_in_a_heat(:lead) => [wire(:drift, :steering, 100)]
    :as_in_a_heat(:flick) => [wire(:drift, :tail, 100)]
    :as_in_a_heat(:pounce) => [wire(:size, :speed, 100)]
    :as_in_a_heat(_) => panic("the first cheetah already aims")
    :slow_down => [wire(:off_center, :speed, -100)]
    :pace => [wire(:size, :speed, 50)]
    :tune => [
      wire(:drift, :steering, 130, delay: 3),
      wire(:drift, :tail, 130, delay: 3),
      wire(:size, :speed, 50, delay: 3),
    ]
  }

  wired(wiring.wires + added).with_focus(wiring.focus)
}

test "the herd's hints lead from the first cheetah to five tags, and none is given twice" {
  var herd = Herd.played_out(Wiring.straight_aim()), given = List<HerdHint>()
  while not given.has(:tune) {
    hint = herd_hint_for(herd)
    expect not given.has(hint)
    given.push(hint)
    herd = Herd.played_out(follow(hint, herd.cheetah.wiring))
  }

  expect herd.score().tags == 5 and given.has(:lock)
}

test "a finding names who got away, and how" {
  expect herd_finding_of(Herd.played_out(herder()))
    == "It tagged 5 of the herd, the last at 7.44 s. "
      + "At 7.44 s it had nobody left in view, with Whirl beside or behind it."

  timid = Herd.played_out(wired([wire(:bearing, :steering, 100), wire(:size, :speed, -200)]))
  expect herd_finding_of(timid)
    .ends_with("Its spring ran down with Dash, Ziggy, Hook, Whirl, Dusty and Fibber still running.")
}

test "a gazelle that's tagged unseen during the last search wasn't too far off to see" {
  wires = champion().wires[..2] + [wire(:size, :tail, -60, delay: 3)]
  herd = Herd.played_out(wired(wires).with_focus(:locked_on).with_search(true))
  expect herd.score().ticks > herd.last_tick() - 149
  expect herd_finding_of(herd).contains("everyone who got away was too far off to see.")
  expect herd_finding_of(herd).ends_with("and the last time found nobody.")
}

test "all that a finding on the herd says is borne out by the tracks" (
  has_aim: Bool,
  wires: List<Wire>,
  focus: Focus,
) {
  set_time_limit(120s)
  searches = each(false, true)
  wiring = wired(if has_aim { herder().wires + wires } else { wires })
  herd = Herd.played_out(wiring.with_focus(focus).with_search(searches))
  (finding, last) = (herd_finding_of(herd), herd.frames[herd.last_tick()])
  untagged = last.members.filter(it => it.tagged_at is none)
  expect finding.starts_with("The whole herd") == untagged.is_empty()
  expect finding.contains("spring ran down") == (herd.ending() == :wound_down)
  for member in last.members {
    if finding.contains(member.gazelle.label) { expect member.tagged_at is none }
  }

  if focus == :locked_on { expect herd_hint_for(herd) != :lock }
  has_searched = searches and not untagged.is_empty() and herd.frames.any(it => it.watched is none)
  expect finding.contains("It searched") == has_searched
  expect finding.contains("saw someone") == (has_searched and last.watched is not none)
  expect finding.contains("found nobody") == (searches and herd.ending() == :lost)

  if herd.ending() != :lost { return }
  lost_at = herd.last_tick() - (if searches { 149 } else { 59 })
  blind = herd.frames[lost_at]
  expect finding.contains("{time_text(lost_at)} ")
  if finding.contains("everyone it hadn't tagged") { expect blind.score() == last.score() }
  for member in untagged {
    line = blind.members[Int(member.gazelle)].body.position - blind.cheetah.position
    is_aside = line.dot(Vector.toward(blind.cheetah.heading)) < 0.26 * line.length()
    expect if finding.contains(member.gazelle.label) { is_aside } else { line.length() > 30.0 }
  }
}
