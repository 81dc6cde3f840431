import ../rules/helpers { champion, herder }
import ../rules/hunt { Hunt }
import ../rules/reel { quarries }

// The point of a sign's bar that's nearest to a place. A letter is under 7.5 pixels wide.
fn nearest_on(sign: Sign, place: Vector) -> Vector {
  half = 3.75 * F64(sign.words.size)
  at(place.x.clamp(sign.top.x - half, sign.top.x + half), sign.top.y)
}

test "no sign covers a star, on a phone or a wide screen" {
  (hunt, width) = (Hunt.played_out(each(champion(), herder())), each(300.0, 370.0, 840.0))
  var pairs = 0
  for reel in quarries.map(it => Reel(hunt, it)) {
    for tick in 0..=reel.last_tick() + 50 by 5 {
      size = at(width, 304.0)
      for camera in [Camera.directed(reel, F64(tick), size), Camera.over_all(reel, size)] {
        stars = stars_of(camera, reel, F64(tick))
        for sign in lay_out(notices_of(reel, F64(tick)), camera, stars) {
          for star in stars {
            expect (nearest_on(sign, star.center) - star.center).length() > 36.0 * star.size + 9.5
            pairs += 1
          }
        }
      }
    }
  }

  expect pairs > 100
}

test "each tag has a star from its own tick, and a heat's is wholly in the picture" {
  hunt = Hunt.played_out(herder())
  for reel in quarries.map(it => Reel(hunt, it)) {
    camera = Camera.over_all(reel, at(300.0, 304.0))
    for tick, frame in reel.frames {
      expect stars_of(camera, reel, F64(tick)).size == frame.score().tags
    }

    if reel.quarry == :herd { continue }
    center = stars_of(camera, reel, F64(reel.last_tick()))[0].center
    expect 36.0 < center.x < 264.0 and 36.0 < center.y < 268.0
  }
}
