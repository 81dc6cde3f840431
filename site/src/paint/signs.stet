// Words on the picture. These are painted in pixels, so they stay the same size as the camera
// moves.
import browser
import math { pi }
import ../rules/frame { Frame }
import ../rules/reel { Reel }
import ../rules/vector { Vector }
import ../words/story { story_of }
import ./camera { Camera }
import ./colors { coat_of, cream, gold, ink }
import ./pose { mix, poses_at, tick_of }
import ./sheet { Sheet, at }

const sign_height = 19.0
const post_heights = [42.0, 68.0]

// No sign reaches further than this to either side of its post.
const sign_reach = 62.0
const star_radius = 36.0

// The herd has so many beats that each sign comes down after this many ticks, and each star
// shrinks.
const herd_sign_ticks = 50.0

type Sign { foot: Vector, top: Vector, words: Text, color: Text }

// `size` is 1 for a heat's star, and `age` is in ticks.
type Star { center: Vector, size: F64, age: F64 }

pub fn paint_signs(sheet: Sheet, camera: Camera, reel: Reel, clock: F64) {
  sheet.pen.text_align = :center
  sheet.pen.text_baseline = :middle
  stars = stars_of(camera, reel, clock)

  // A later sign may have a taller post, which has to pass behind the earlier sign.
  for sign in signs_of(camera, reel, clock, stars).reversed() { paint_sign(sheet, sign) }
  for star in stars { paint_tag(sheet, star) }
}

// A star for each tag so far. A heat's is over the cheetah, and in the herd each gazelle has hers.
fn stars_of(camera: Camera, reel: Reel, clock: F64) -> List<Star> {
  poses = poses_at(reel, clock)
  var stars = List<Star>()
  for index, member in reel.at(tick_of(clock)).members {
    age = clock - F64(member.tagged_at else continue)
    if reel.quarry == :herd {
      size = mix(0.7, 0.22, ((age - herd_sign_ticks) / 10.0 + 1.0).clamp(0.0, 1.0))
      foot = camera.pixel_of(poses.gazelles[index].position)
      stars.push(Star { center: foot - at(0.0, 12.0 + star_radius * size), size, age })
    } else {
      center = camera.pixel_of(poses.cheetah.position) - at(0.0, 64.0)
      stars.push(Star { center: inside(camera, center, star_radius + 2.0), size: 1.0, age })
    }
  }

  stars
}

fn inside(camera: Camera, pixel: Vector, margin: F64) -> Vector {
  at(max(margin, min(pixel.x, camera.size.x - margin)), max(margin, pixel.y))
}

// Puts a sign where each beat happened, unless the stars and earlier signs have left no room for
// it.
fn signs_of(camera: Camera, reel: Reel, clock: F64, stars: [Star]) -> List<Sign> {
  var signs = List<Sign>()
  for beat in story_of(reel, tick_of(clock)) {
    if beat.happening is :end(:tagged) | :tag(_) { continue }
    if reel.quarry == :herd and clock - F64(beat.tick) >= herd_sign_ticks { continue }
    frame = reel.at(beat.tick)
    (place, color) = match beat.happening {
      :dodge(gazelle, _, _) => (reel.member_at(beat.tick, gazelle).body.position, coat_of(gazelle))
      else => (frame.cheetah.position, gold)
    }

    foot = camera.pixel_of(place)
    posts = post_heights.map(height => outside_of_turn(frame) * height)
    tops =
      posts.map(post => if is_off_stars(foot + post, stars) { foot + post } else { foot - post })
    if tops.first_where(it => is_off_stars(it, stars) and is_clear(it, signs)) is some(top) {
      signs.push(Sign { foot, top, words: beat.happening.label(), color })
    }
  }

  signs
}

fn is_off_stars(place: Vector, stars: [Star]) -> Bool {
  stars.all(star => {
    (apart, radius) = (star.center - place, star_radius * star.size + 2.0)
    apart.x.abs() > radius + sign_reach or apart.y.abs() > radius + sign_height / 2.0
  })
}

// Straight up or down. The sight lines cross the inside of the gazelle's turn, so signs keep off
// it.
fn outside_of_turn(frame: Frame) -> Vector {
  side =
    (frame.members.first_where(it => it.gazelle == frame.watched) else frame.members[0]).plan.side
  at(0.0, if side.sign * frame.cheetah.heading.cos() > 0.0 { -1.0 } else { 1.0 })
}

fn is_clear(place: Vector, signs: [Sign]) -> Bool {
  signs.all(
    sign => (sign.top.x - place.x).abs() > 110.0 or (sign.top.y - place.y).abs() > sign_height
  )
}

fn paint_sign(sheet: Sheet, sign: Sign) {
  Sign { foot, top, words, color } = sign
  sheet.pen.font = "600 12px system-ui, sans-serif"
  half = at(sheet.pen.measure_text(words).width / 2.0, 0.0)
  sheet.line([foot, top], 1.0, ink)
  sheet.dot(foot, 2.5, ink)
  sheet.line([top - half, top + half], sign_height, "#16241f")
  sheet.pen.fill_style = color
  sheet.pen.fill_text(words, top.x, top.y)
}

// A star that wobbles as it lands.
fn paint_tag(sheet: Sheet, star: Star) {
  size = star.size * (1.0 + 0.45 * (-star.age / 6.0).exp() * (star.age * 0.7).sin())
  points = List.filled_by(
    25,
    point => Vector.toward(F64(point) * pi / 12.0)
      * (if point % 2 == 0 { star_radius } else { 27.0 }),
  )
  sheet.placed(star.center, -0.15, () => {
    sheet.pen.scale(size, size)
    sheet.line(points, 4.0, cream)
    sheet.polygon(points, "#c93b2b")
    if star.size < 0.5 { return }
    sheet.pen.font = "700 17px Rockwell, Georgia, serif"
    sheet.pen.fill_style = cream
    sheet.pen.fill_text("TAG!", 0, 1)
  })
}
