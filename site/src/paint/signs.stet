// Words on the picture. These are painted in pixels, so they stay the same size as the camera
// moves.
import browser
import math { pi }
import ../rules/frame { Frame }
import ../rules/reel { Reel }
import ../rules/vector { Vector }
import ../words/story { story_of }
import ./camera { Camera }
import ./colors { coat_of, cream, gold, ink }
import ./pose { mix, poses_at, tick_of }
import ./sheet { Sheet, at }

const sign_height = 19.0
const post_heights = [42.0, 68.0]

// No sign reaches further than this to either side of its post.
const sign_reach = 62.0

// Two signs at the same height have their posts over this far apart, which is about the width of a
// long one.
const sign_spacing = 110.0

// A star's rays reach out this far, and the notches between them come in to this.
const star_radius = 36.0
const star_notch_radius = 27.0
const star_rays = 12

// How far its cream edge stands out beyond that.
const star_edge = 2.0

// A heat's star has its center this far above the cheetah, so that it hides neither animal. In the
// herd, each leaves this gap above its gazelle.
const heat_star_lift = 64.0
const herd_star_gap = 12.0

// The herd has so many beats that each sign comes down after this many ticks.
const herd_sign_ticks = 50.0

// Six full stars would hide the herd. So each lands smaller than a heat's, and in its last ticks as
// a sign it shrinks to a badge.
const herd_star_size = 0.7
const badge_size = 0.22
const shrink_ticks = 10.0

// On a star that's any smaller, "TAG!" couldn't be read.
const smallest_lettered_size = 0.5

// A star lands askew, like a rubber stamp. It swells and shrinks by up to this share of its size,
// at so many radians a tick, and every `wobble_fade_ticks` takes about two thirds off that.
const star_tilt = -0.15
const wobble_share = 0.45
const wobble_rate = 0.7
const wobble_fade_ticks = 6.0

// What a sign is to say, and of which place on the plain. `way` is up or down, whichever its post
// should go if it can.
type Notice { place: Vector, way: Vector, words: Text, color: Text }

// A notice that has been given room in the picture.
type Sign { foot: Vector, top: Vector, words: Text, color: Text }

// `size` is 1 for a heat's star, and `age` is in ticks.
type Star { center: Vector, size: F64, age: F64 }

pub fn paint_signs(sheet: Sheet, camera: Camera, reel: Reel, clock: F64) {
  sheet.pen.text_align = :center
  sheet.pen.text_baseline = :middle
  stars = stars_of(camera, reel, clock)
  signs = lay_out(notices_of(reel, clock), camera, stars)

  // A later sign may have a taller post, which has to pass behind the earlier sign.
  for sign in signs.reversed() { paint_sign(sheet, sign) }
  for star in stars { paint_tag(sheet, star) }
}

// A star for each tag so far. A heat's is over the cheetah, and in the herd each gazelle has hers.
fn stars_of(camera: Camera, reel: Reel, clock: F64) -> List<Star> {
  poses = poses_at(reel, clock)
  var stars = List<Star>()
  for index, member in reel.at(tick_of(clock)).members {
    age = clock - F64(member.tagged_at else continue)
    if reel.quarry == :herd {
      shrunk = ((age - herd_sign_ticks) / shrink_ticks + 1.0).clamp(0.0, 1.0)
      size = mix(herd_star_size, badge_size, shrunk)
      foot = camera.pixel_of(poses.gazelles[index].position)
      stars.push(Star { center: foot - at(0.0, herd_star_gap + star_radius * size), size, age })
    } else {
      center = camera.pixel_of(poses.cheetah.position) - at(0.0, heat_star_lift)
      stars.push(Star { center: inside(camera, center, star_radius + star_edge), size: 1.0, age })
    }
  }

  stars
}

fn inside(camera: Camera, pixel: Vector, margin: F64) -> Vector {
  at(max(margin, min(pixel.x, camera.size.x - margin)), max(margin, pixel.y))
}

// The beats that should have a sign up. A tag has a star instead.
fn notices_of(reel: Reel, clock: F64) -> List<Notice> {
  var notices = List<Notice>()
  for beat in story_of(reel, tick_of(clock)) {
    if beat.happening is :end(:tagged) | :tag(_) { continue }
    if reel.quarry == :herd and clock - F64(beat.tick) >= herd_sign_ticks { continue }
    frame = reel.at(beat.tick)
    (place, color) = match beat.happening {
      :dodge(gazelle, _, _) => (reel.member_at(beat.tick, gazelle).body.position, coat_of(gazelle))
      else => (frame.cheetah.position, gold)
    }

    notices.push(Notice {
      place,
      way: outside_of_turn(frame),
      words: beat.happening.label(),
      color,
    })
  }

  notices
}

// Puts up a sign for each notice, unless the stars and earlier signs have left no room for it.
fn lay_out(notices: [Notice], camera: Camera, stars: [Star]) -> List<Sign> {
  var signs = List<Sign>()
  for notice in notices {
    foot = camera.pixel_of(notice.place)
    posts = post_heights.map(height => notice.way * height)
    tops =
      posts.map(post => if is_off_stars(foot + post, stars) { foot + post } else { foot - post })
    if tops.first_where(it => is_off_stars(it, stars) and is_clear(it, signs)) is some(top) {
      signs.push(Sign { foot, top, words: notice.words, color: notice.color })
    }
  }

  signs
}

fn is_off_stars(place: Vector, stars: [Star]) -> Bool {
  stars.all(star => {
    (apart, radius) = (star.center - place, star_radius * star.size + star_edge)
    apart.x.abs() > radius + sign_reach or apart.y.abs() > radius + sign_height / 2.0
  })
}

// Straight up or down. The sight lines cross the inside of the gazelle's turn, so signs keep off
// it.
fn outside_of_turn(frame: Frame) -> Vector {
  side =
    (frame.members.first_where(it => it.gazelle == frame.watched) else frame.members[0]).plan.side
  at(0.0, if side.sign * frame.cheetah.heading.cos() > 0.0 { -1.0 } else { 1.0 })
}

fn is_clear(place: Vector, signs: [Sign]) -> Bool {
  signs.all(
    sign => (sign.top.x - place.x).abs() > sign_spacing
      or (sign.top.y - place.y).abs() > sign_height
  )
}

fn paint_sign(sheet: Sheet, sign: Sign) {
  Sign { foot, top, words, color } = sign
  sheet.pen.font = "600 12px system-ui, sans-serif"
  half = at(sheet.pen.measure_text(words).width / 2.0, 0.0)
  sheet.line([foot, top], 1.0, ink)
  sheet.dot(foot, 2.5, ink)
  sheet.line([top - half, top + half], sign_height, "#16241f")
  sheet.pen.fill_style = color
  sheet.pen.fill_text(words, top.x, top.y)
}

// A star that wobbles as it lands.
fn paint_tag(sheet: Sheet, star: Star) {
  wobble = wobble_share * (-star.age / wobble_fade_ticks).exp() * (star.age * wobble_rate).sin()
  size = star.size * (1.0 + wobble)

  // The last point is the first again, which closes the edge.
  points = List.filled_by(2 * star_rays + 1, point => {
    radius = if point % 2 == 0 { star_radius } else { star_notch_radius }
    Vector.toward(F64(point) * pi / F64(star_rays)) * radius
  })

  sheet.placed(star.center, star_tilt, () => {
    sheet.pen.scale(size, size)
    sheet.line(points, 2.0 * star_edge, cream)
    sheet.polygon(points, "#c93b2b")
    if star.size < smallest_lettered_size { return }
    sheet.pen.font = "700 17px Rockwell, Georgia, serif"
    sheet.pen.fill_style = cream
    sheet.pen.fill_text("TAG!", 0, 1)
  })
}
