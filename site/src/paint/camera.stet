// Which part of the plain a picture shows. It follows from the clock alone, so a replay looks the
// same whether it's played or dragged.
import ../rules/reel { Reel }
import ../rules/vector { Vector }
import ./pose { mix, poses_at, tick_of }

// Once a chase is over, the camera takes this long to pull back and show all of it.
pub const pull_back_ticks = 50

// A close shot of the herd takes in gazelles up to this many meters from the cheetah.
const widest_shot = 40.0

// `size` is the picture's, in pixels, and `scale` is pixels to a meter.
pub data Camera { size: Vector, center: Vector, scale: F64 }

// Shows all of the places, with `margin` meters to spare on every side.
fn Camera.framing(places: [Vector], margin: F64, size: Vector) -> Camera {
  var low = places[0], high = places[0]
  for place in places {
    low = Vector { x: min(low.x, place.x), y: min(low.y, place.y) }
    high = Vector { x: max(high.x, place.x), y: max(high.y, place.y) }
  }

  span = high - low + Vector { x: margin, y: margin } * 2.0
  Camera { size, center: (low + high) / 2.0, scale: min(size.x / span.x, size.y / span.y) }
}

// What a close shot has to show. In the herd that's everyone who's untagged, but one who's far
// off only draws the camera her way.
fn subjects(reel: Reel, clock: F64) -> List<Vector> {
  poses = poses_at(reel, clock)
  eyes = poses.cheetah.position
  var places: List<Vector> = [eyes]
  for index, member in reel.at(tick_of(clock)).members {
    if reel.quarry != :herd {
      places.push(poses.gazelles[index].position)
    } else if member.tagged_at is none {
      line = poses.gazelles[index].position - eyes
      places.push(eyes + line * (widest_shot / max(line.length(), widest_shot)))
    }
  }

  places
}

// Keeps the animals close up. Averaging over the ticks around the clock steadies it.
fn Camera.following(reel: Reel, clock: F64, size: Vector) -> Camera {
  shots = List.filled_by(
    9,
    step => Camera.framing(subjects(reel, clock + F64(step - 4) * 4.0), 4.2, size),
  )

  var center = Vector {}, scale = 0.0
  for shot in shots {
    center += shot.center / F64(shots.size)
    scale += shot.scale / F64(shots.size)
  }

  Camera { size, center, scale }
}

pub fn Camera.over_all(reel: Reel, size: Vector) -> Camera {
  var tracks = reel.frames.map(it => it.cheetah.position)
  for frame in reel.frames {
    for member in frame.members { tracks.push(member.body.position) }
  }

  Camera.framing(tracks, 5.0, size)
}

// Follows the chase, holds on its end for a moment, and then pulls back.
pub fn Camera.directed(reel: Reel, clock: F64, size: Vector) -> Camera {
  near = Camera.following(reel, clock, size)
  share = ((clock - F64(reel.last_tick())) / F64(pull_back_ticks) * 1.6 - 0.6).clamp(0.0, 1.0)
  if share == 0.0 { return near }
  far = Camera.over_all(reel, size)
  eased = share * share * (3.0 - 2.0 * share)
  center = near.center + (far.center - near.center) * eased
  Camera { size, center, scale: 1.0 / mix(1.0 / near.scale, 1.0 / far.scale, eased) }
}

pub fn Camera.pixel_of(self, place: Vector) -> Vector { (place - @center) * @scale + @size / 2.0 }
pub fn Camera.place_of(self, pixel: Vector) -> Vector { (pixel - @size / 2.0) / @scale + @center }

// How many meters that many pixels cover.
pub fn Camera.meters(self, pixels: F64) -> F64 { pixels / @scale }
