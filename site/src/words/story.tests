import ../rules/focus { Focus }
import ../rules/helpers { herder, wired }
import ../rules/hunt { Hunt }
import ../rules/wiring { Wire, Wiring }

// Everyone stands still, while the cheetah watches each of these for so many ticks.
fn story_of_watching(spells: [(Gazelle?, Int)]) -> List<Text> {
  start = Reel(Hunt(Wiring()), :herd)
  frames =
    spells.flat_map(((watched, ticks)) => List.filled(ticks, HerdFrame { ..start.at(0), watched }))
  story_of(Reel { ..start, frames }, frames.size).map(it => "{it.tick} {it.happening.sentence()}")
}

test "rapid dithering is one line, and slower changes have one each" {
  story = story_of_watching([
    (:dash, 50), (:hook, 3), (:dash, 1), (none, 2), (:whirl, 25), (:hook, 26), (:dash, 26),
    (:hook, 9),
  ])
  expect story == [
    "0 The cheetah watches Dash",
    "50 The cheetah dithers between Dash, Hook and Whirl, changing 4 times, and ends on Hook",
    "107 The cheetah watches Dash",
    "133 The cheetah watches Hook",
  ]
}

test "it's only dithering if it comes back to a gazelle, from another" {
  expect story_of_watching([(:dash, 50), (:hook, 2), (:dash, 50)])[1..]
    == ["50 The cheetah dithers between Dash and Hook, changing 2 times, and ends on Dash"]
  expect story_of_watching([(:dash, 50), (:hook, 2), (:whirl, 50)])[1..]
    == ["50 The cheetah watches Hook", "52 The cheetah watches Whirl"]
  expect story_of_watching([(:dash, 50), (none, 2), (:dash, 50)])[1..]
    == ["50 The cheetah loses the herd", "52 The cheetah watches Dash"]
}

test "a story accounts for every tag and change so far, and for none to come" (
  focus: Focus,
  wires: List<Wire>,
  until: u16,
) {
  set_time_limit(120s)
  reel = Reel(Hunt.played_out(wired(herder().wires + wires).with_focus(focus)), :herd)
  frames = reel.until(1500 - until % 1500)
  var tags = List<(Gazelle, Int)>(), changes = 0
  for beat in story_of(reel, frames.size - 1) {
    match beat.happening {
      :tag(gazelle) => tags.push((gazelle, beat.tick))
      :watch(gazelle) => {
        expect frames[beat.tick].watched == gazelle
        if beat.tick > 0 { changes += 1 }
      }
      :dither(dither) => changes += dither.changes
      else => {}
    }
  }

  expect tags.sorted_by(it => Int(it.0)) == frames[frames.size - 1].members.filter_map(
    it => it.tagged_at.map(tick => (it.gazelle, tick))
  )
  for tick in 1..frames.size {
    if frames[tick].watched is not none and frames[tick].watched != frames[tick - 1].watched {
      changes -= 1
    }
  }

  expect changes == 0
}
