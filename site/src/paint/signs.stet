// Words on the picture. These are painted in pixels, so they stay the same size as the camera
// moves.
import browser
import math { pi }
import ../rules/herd { HerdFrame }
import ../rules/reel { Reel }
import ../rules/vector { Vector }
import ../words/story { story_of }
import ./camera { Camera }
import ./colors { coat_of, cream, gold, ink }
import ./pose { tick_of }
import ./sheet { Sheet, at }

const sign_height = 19.0
const post_heights = [42.0, 68.0]

type Sign { foot: Vector, top: Vector, words: Text, color: Text }

// Puts a sign where each beat happened, unless earlier signs have left no room for it.
pub fn paint_signs(sheet: Sheet, camera: Camera, reel: Reel, clock: F64) {
  sheet.pen.text_align = :center
  sheet.pen.text_baseline = :middle
  var signs = List<Sign>()
  for beat in story_of(reel, tick_of(clock)) {
    frame = reel.at(beat.tick)
    (place, color) = match beat.happening {
      :dodge(gazelle, _, _) => (reel.member_at(beat.tick, gazelle).body.position, coat_of(gazelle))
      else => (frame.cheetah.position, gold)
    }

    foot = camera.pixel_of(place)
    tops = post_heights.map(height => foot + outside_of_turn(frame) * height)
    if beat.happening == :end(:tagged) {
      paint_tag(sheet, foot - at(0.0, 64.0), clock - F64(beat.tick))
    } else if tops.first_where(it => is_clear(it, signs)) is some(top) {
      signs.push(Sign { foot, top, words: beat.happening.label(), color })
    }
  }

  // A later sign may have a taller post, which has to pass behind the earlier sign.
  for sign in signs.reversed() { paint_sign(sheet, sign) }
}

// Straight up or down. The sight lines cross the inside of the gazelle's turn, so signs keep off
// it.
fn outside_of_turn(frame: HerdFrame) -> Vector {
  side =
    (frame.members.first_where(it => it.gazelle == frame.watched) else frame.members[0]).plan.side
  at(0.0, if side.sign * frame.cheetah.heading.cos() > 0.0 { -1.0 } else { 1.0 })
}

fn is_clear(place: Vector, signs: [Sign]) -> Bool {
  signs.all(
    sign => (sign.top.x - place.x).abs() > 110.0 or (sign.top.y - place.y).abs() > sign_height
  )
}

fn paint_sign(sheet: Sheet, sign: Sign) {
  Sign { foot, top, words, color } = sign
  sheet.pen.font = "600 12px system-ui, sans-serif"
  half = at(sheet.pen.measure_text(words).width / 2.0, 0.0)
  sheet.line([foot, top], 1.0, ink)
  sheet.dot(foot, 2.5, ink)
  sheet.line([top - half, top + half], sign_height, "#16241f")
  sheet.pen.fill_style = color
  sheet.pen.fill_text(words, top.x, top.y)
}

// A star that wobbles as it lands. `age` is in ticks.
fn paint_tag(sheet: Sheet, center: Vector, age: F64) {
  size = 1.0 + 0.45 * (-age / 6.0).exp() * (age * 0.7).sin()
  star = List.filled_by(
    25,
    point => Vector.toward(F64(point) * pi / 12.0) * (if point % 2 == 0 { 36.0 } else { 27.0 }),
  )
  sheet.placed(center, -0.15, () => {
    sheet.pen.scale(size, size)
    sheet.line(star, 4.0, cream)
    sheet.polygon(star, "#c93b2b")
    sheet.pen.font = "700 17px Rockwell, Georgia, serif"
    sheet.pen.fill_style = cream
    sheet.pen.fill_text("TAG!", 0, 1)
  })
}
