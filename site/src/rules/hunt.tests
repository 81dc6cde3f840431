import random
import ./focus { Focus }
import ./helpers { champion, wire, wired }
import ./sight { Signal }
import ./wiring { Motor, Wire }

test "each idea earns another tag" {
  aim = wire(:bearing, :steering, 100)
  lead = wire(:drift, :steering, 100)
  expect Hunt.played_out(Wiring()).score() == Score {}
  expect Hunt.played_out(wired([aim])).score().tags == 1
  expect Hunt.played_out(wired([aim, lead])).score().tags == 2
  expect Hunt.played_out(wired([aim, lead, wire(:drift, :tail, 100)])).score().tags == 3
  expect Hunt.played_out(champion()).score().tags == 6
}

test "a tag counts from the tick of the touch, and only once however long the clock runs" {
  hunt = Hunt.played_out(Wiring.straight_aim())
  touch = hunt.heat_of(:dash).last_tick()
  expect hunt.score_at(touch - 1) == Score {}
  expect hunt.score_at(touch + each(0, 1, 500)) == Score { tags: 1, ticks: touch }
}

// A change to any chase changes the scores in players' logbooks, so it has to be a deliberate one.
test "a wiring's heats take as long as they always have, whatever its focus" (focus: Focus) {
  (wiring, ticks) = each(
    (Wiring(), [219, 187, 191, 239, 250, 276]),
    (Wiring.straight_aim(), [214, 192, 184, 194, 278, 369]),
    (champion(), [175, 121, 114, 124, 169, 189]),
  )
  expect Hunt.played_out(wiring.with_focus(focus)).heats.map(it => it.last_tick()) == ticks
}

test "the focus changes no frame of any heat" (wires: List<Wire>, gazelle: Gazelle) {
  wiring = wired([wire(:bearing, :steering, 100)] + wires).with_search(each(false, true))
  focused = wiring.with_focus(each(Focus.straight_ahead, :locked_on))
  expect Heat.played_out(gazelle, focused).frames == Heat.played_out(gazelle, wiring).frames
}

// Any wires at all, or ones that are added to a cheetah that gets near.
fn drawn_wiring(seed: Int) -> Wiring {
  var dice = random.new(u64(seed))
  wires = List.filled_by(1 + dice.below(4), _ => {
    (signal, motor) = (Signal.all[dice.below(5)], Motor.all[dice.below(3)])
    wire(signal, motor, 10 * dice.below(41) - 200, delay: 2 + dice.below(19))
  })

  wired(if seed % 2 == 0 { champion().wires + wires } else { wires })
    .with_focus(Focus.all[seed % 3])
}

// How many ticks the seven chases last, and how many millimeters apart they all end.
fn outline_of(hunt: Hunt) -> (Int, Int) {
  last = hunt.herd.frames[hunt.herd.last_tick()]
  gaps = hunt.heats.map(it => it.at(it.last_tick()).gap())
    + last.members.map(it => it.facing(last.cheetah).gap())
  ticks = hunt.heats.sum(it => it.last_tick()) + hunt.herd.last_tick()
  (ticks, (gaps.sum() * 1000.0).round().to_int() else panic("the gaps should be finite"))
}

// These totals were taken before there was a search.
test "sixty wirings' heats and herds end when and where they always have" {
  outlines = List.filled_by(60, seed => outline_of(Hunt.played_out(drawn_wiring(seed))))
  expect (outlines.sum(it => it.0), outlines.sum(it => it.1)) == (99_038, 12_735_263)
}
