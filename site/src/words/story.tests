import ../rules/cheetah { Cheetah }
import ../rules/focus { Focus }
import ../rules/helpers { herder, wire, wired }
import ../rules/hunt { Hunt }
import ../rules/reel { Quarry, quarries }
import ../rules/vector { Vector }
import ../rules/wiring { Wire, Wiring }

// Everyone stands still, while the cheetah watches each of these, so many degrees to its right and
// for so many ticks.
fn staged_story(quarry: Quarry, wiring: Wiring, spells: [(Gazelle?, F64, Int)]) -> List<Text> {
  start = Reel(Hunt(wiring), quarry)
  var cheetah = Cheetah(wiring), frames = List<Frame>()
  for (watched, degrees, ticks) in spells {
    for _ in 0..ticks {
      cheetah.watch_afresh(watched.map(_ => Vector.toward(degrees.to_radians()) * 8.0))
      frames.push(Frame { ..start.at(0), watched })
    }
  }

  story_of(Reel { ..start, cheetah, frames }, frames.size)
    .map(it => "{it.tick} {it.happening.sentence()}")
}

fn story_of_watching(spells: [(Gazelle?, Int)]) -> List<Text> {
  staged_story(:herd, Wiring(), spells.map(((watched, ticks)) => (watched, 0.0, ticks)))
}

test "rapid dithering is one line, and slower changes have one each" {
  story = story_of_watching([
    (:dash, 50), (:hook, 3), (:dash, 1), (none, 2), (:whirl, 25), (:hook, 26), (:dash, 26),
    (:hook, 9),
  ])
  expect story == [
    "0 The cheetah watches Dash",
    "50 The cheetah dithers between Dash, Hook and Whirl, changing 4 times, and ends on Hook",
    "107 The cheetah watches Dash",
    "133 The cheetah watches Hook",
  ]
}

test "it's only dithering if it comes back to a gazelle, from another" {
  expect story_of_watching([(:dash, 50), (:hook, 2), (:dash, 50)])[1..]
    == ["50 The cheetah dithers between Dash and Hook, changing 2 times, and ends on Dash"]
  expect story_of_watching([(:dash, 50), (:hook, 2), (:whirl, 50)])[1..]
    == ["50 The cheetah watches Hook", "52 The cheetah watches Whirl"]
  expect story_of_watching([(:dash, 50), (none, 2), (:dash, 50)])[1..]
    == ["50 The cheetah loses the herd", "52 The cheetah watches Dash"]
}

test "a story accounts for every tag and change so far, and for none to come" (
  focus: Focus,
  wires: List<Wire>,
  pause: u16,
) {
  set_time_limit(120s)
  reel = Reel(Hunt.played_out(wired(herder().wires + wires).with_focus(focus)), :herd)
  frames = reel.frames_by(1500 - pause % 1500)
  var tags = List<(Gazelle, Int)>(), changes = 0
  for beat in story_of(reel, frames.size - 1) {
    match beat.happening {
      :tag(gazelle) => tags.push((gazelle, beat.tick))
      :watch(gazelle) => {
        expect frames[beat.tick].watched == gazelle
        if beat.tick > 0 { changes += 1 }
      }
      :dither(dither) => changes += dither.changes
      else => {}
    }
  }

  expect tags.sorted_by(it => Int(it.0)) == frames[frames.size - 1].members.filter_map(
    it => it.tagged_at.map(tick => (it.gazelle, tick))
  )
  for tick in 1..frames.size {
    if frames[tick].watched is not none and frames[tick].watched != frames[tick - 1].watched {
      changes -= 1
    }
  }

  expect changes == 0
}

fn story_of_searching(quarry: Quarry, spells: [(Gazelle?, F64, Int)]) -> List<Text> {
  staged_story(quarry, Wiring().with_search(true), spells).map(it => it.replace("The cheetah ", ""))
}

fn blind(ticks: Int) -> (Gazelle?, F64, Int) { (none, 0.0, ticks) }

test "a flurry of short searches is one line, and a long or a lone one has its own" {
  story = story_of_searching(:heat(:hook), [
    (:hook, -70.0, 10), blind(26), (:hook, -70.0, 4), blind(25), (:hook, -70.0, 50), blind(1),
    (:hook, -70.0, 1), blind(3), (:hook, 70.0, 51), blind(2), (:hook, 70.0, 2), blind(30),
  ])
  expect story == [
    "10 loses sight, and turns left to search",
    "36 sees her again",
    "40 makes 3 short searches to the left, until 2.40 s",
    "171 loses sight, and turns right to search",
    "173 sees her again",
    "175 loses sight, and turns right to search",
  ]
}

test "in the herd a flurry hides no change of gazelle, and a search isn't dithering" {
  story = story_of_searching(:herd, [
    (:dash, 70.0, 50), blind(2), (:dash, 70.0, 3), blind(2), (:hook, -70.0, 3), blind(2),
    (:hook, -70.0, 3), (:dash, 0.0, 3), (:hook, 0.0, 50),
  ])
  expect story == [
    "0 watches Dash",
    "50 makes 3 short searches to both sides, until 1.24 s",
    "57 watches Hook",
    "65 dithers between Dash and Hook, changing 2 times, and ends on Hook",
  ]
}

test "a story accounts for every search so far and its side, and for none to come" (
  focus: Focus,
  wires: List<Wire>,
  pause: u16,
) {
  set_time_limit(120s)
  wiring = wired(herder().wires[..2] + wires).with_focus(focus).with_search(true)
  hunt = Hunt.played_out(wiring)
  for reel in quarries.map(it => Reel(hunt, it)) {
    frames = reel.frames_by(1500 - pause % 1500)
    var untold = List<(Int, Side)>()
    for tick in 1..frames.size {
      is_swept = frames[tick].members.all(it => it.tagged_at is not none)
      if frames[tick].watched is none and frames[tick - 1].watched is not none and not is_swept {
        untold.push(
          (tick, if wiring.orders(reel.seen_by(tick)).steering < 0 { :left } else { :right })
        )
      }
    }

    for beat in story_of(reel, frames.size - 1) {
      match beat.happening {
        :search(side) => expect untold.remove(0) == (beat.tick, side)
        :flurry(flurry) => {
          told = untold.filter(it => it.0 <= flurry.end)
          expect told.size == flurry.searches and told[0].0 == beat.tick
          expect flurry.side is none or told.all(it => it.1 == flurry.side)
          untold.remove_range(0, told.size)
        }
        else => {}
      }
    }

    expect untold.is_empty()
  }
}

test "the skids of a flurry's searches get no lines of their own" {
  shy = wired([
    wire(:bearing, :steering, -170, delay: 9),
    wire(:drift, :steering, 10, delay: 13),
    wire(:size, :speed, 30, delay: 6),
  ])
  reel = Reel(Hunt.played_out(shy.with_search(true)), :heat(:hook))
  expect story_of(reel, 300).map(it => "{it.tick} {it.happening.label()}")
    == ["58 skids on grass", "71 keeps searching", "128 skids on grass"]

  // The skid that's told is the wires' doing, and a later one is a search's.
  expect reel.search_at(127) is none
  expect List.filled_by(150, at => at + 150).any(tick => {
    is_skid(reel.at(tick)) and not reel.frames[tick - 15..tick].any(is_skid)
  })
}

// In hundredths of a second.
fn times_in(words: Str) -> List<Int> {
  words.split(' ').list().filter(it => it.has('.')).filter_map(it => it.replace(".", "").to_int())
}

test "no time in a story is later than its moment, and a flurry ends with its searches" (
  focus: Focus,
  wires: List<Wire>,
  pause: u16,
) {
  set_time_limit(120s)
  hunt = Hunt.played_out(wired(wires).with_focus(focus).with_search(true))
  for reel in quarries.map(it => Reel(hunt, it)) {
    for moment in [pause % reel.frames.size, reel.last_tick()] {
      for beat in story_of(reel, moment) {
        times = times_in(beat.happening.sentence())
        expect beat.tick <= moment and times.all(it => it <= moment * 2)
        :flurry(_) = beat.happening else continue
        end = times[0] / 2
        if reel.search_at(end) is none {
          expect reel.search_at(end - 1) is not none
        } else {
          expect end == moment
        }
      }
    }
  }
}
