// Two dials that sit over the chase: what the cheetah sees, and how it's spending its grip.
import browser
import ../rules/frame { Frame }
import ../rules/grip { Push, Surface }
import ../rules/sight { half_view }
import ./colors { alarm, cream, gold, ink }
import ./profile { paint_profile }
import ./sheet { Sheet, at }

// The field of view, unrolled from its left edge to its right.
pub fn paint_eye(sheet: Sheet, frame: Frame) {
  (middle, horizon) = (sheet.width / 2.0, sheet.height * 0.6)
  pixels_per_radian = middle / half_view
  sheet.box(at(0.0, 0.0), at(sheet.width, horizon), "#e9e4c4")

  // The hills stay put as the cheetah turns, and drift is the gazelle's slide against them.
  skyline = List.filled_by(41, step => {
    x = sheet.width * F64(step) / 40.0
    direction = frame.cheetah.heading + (x - middle) / pixels_per_radian
    at(x, horizon - 9.0 - 5.0 * (direction * 5.0).sin() - 3.0 * (direction * 13.0).sin())
  })

  sheet.polygon(skyline + [at(sheet.width, horizon), at(0.0, horizon)], "#a9b79a")
  sheet.box(at(0.0, horizon), at(sheet.width, sheet.height), "#6f9a55")
  sheet.line([at(middle, 0.0), at(middle, sheet.height)], 1.0, "rgb(43 33 24 / 0.35)")

  (some(seen), some(gazelle)) = (frame.sighting, frame.watched) else return
  length = seen.size * pixels_per_radian
  sheet.placed(at(middle + seen.bearing * pixels_per_radian, horizon + length * 0.04), 0.0, () => {
    sheet.pen.scale(length, length)
    paint_profile(sheet, gazelle)
  })
}

// The circle is all the grip that the ground has, and the needle is the push that's in use. Up is
// speeding up, and to a side is turning.
pub fn paint_grip(sheet: Sheet, push: Push) {
  center = at(sheet.width, sheet.height) / 2.0
  scale = (center.y - 5.0) / Surface.grass.grip
  radius = push.surface.grip * scale
  sheet.dot(center, Surface.grass.grip * scale, "#24403c")
  sheet.dot(center, radius + 1.5, if push.is_skidding { alarm } else { cream })
  sheet.dot(center, radius - 0.5, if push.surface == :dust { "#b39868" } else { "#4f7745" })

  tip = center + at(push.sideways, -push.forward) * scale
  sheet.line([center, tip], 2.0, cream)
  sheet.dot(tip, 4.5, ink)
  sheet.dot(tip, 3.5, if push.is_skidding { alarm } else { gold })
}
