// A gazelle from the side, in mid-leap. She's one unit long, and centered on the origin.
import browser
import ../rules/gazelles { Gazelle }
import ../rules/reel { Quarry }
import ../rules/vector { Vector }
import ./colors { coat_of, cream, ink, steel }
import ./sheet { Sheet, at }

const body = "M-.3 -.02C-.26 -.1 -.1 -.06 .08 -.08C.16 -.1 .18 -.2 .21 -.27L.13 -.33L.23 -.31"
  + "C.3 -.34 .34 -.28 .42 -.23C.42 -.19 .35 -.2 .3 -.21C.28 -.12 .27 .04 .17 .1"
  + "C.05 .15 -.08 .08 -.16 .09C-.26 .14 -.33 .06 -.3 -.02Z"

const belly = "M-.15 .05C-.05 .03 .06 .06 .16 .05C.12 .14 -.04 .1 -.16 .09Z"
const horns = "M.27 -.31C.27 -.4 .17 -.42 .18 -.5C.13 -.42 .23 -.38 .24 -.31Z"

const near_legs = "M.13 .07L.32 .13L.27 .27L.29 .28L.36 .1L.21 .01Z"
  + "M-.17 .07L-.25 .17L-.36 .18L-.48 .3L-.5 .28L-.38 .14L-.3 .12L-.28 0Z"

const far_legs = "M.18 .05L.36 .04L.48 .12L.5 .1L.38 0L.2 -.03Z"
  + "M-.12 .07L-.19 .21L-.29 .25L-.37 .37L-.39 .35L-.31 .21L-.24 .17L-.23 .02Z"

const tail = "M-.29 -.03L-.39 -.12L-.36 -.03L-.3 .01Z"

pub fn paint_profile(sheet: Sheet, gazelle: Gazelle) {
  sheet.outlined(far_legs, 0.025, cream)
  sheet.outlined(horns + tail, 0.02, ink)
  paint_key(sheet)
  sheet.outlined(near_legs, 0.025, coat_of(gazelle))
  sheet.outlined(body, 0.025, coat_of(gazelle))
  sheet.shape(near_legs, coat_of(gazelle))
  sheet.shape(belly, cream)
  sheet.line([at(-0.15, 0.04), at(0.14, 0.045)], 0.022, ink)
  sheet.dot(at(0.295, -0.265), 0.015, ink)
}

// A picture against the sun, for while they wait for the cheetah.
pub fn paint_portrait(sheet: Sheet, quarry: Quarry) {
  if quarry is :heat(gazelle) {
    paint_lone_portrait(sheet, gazelle)
  } else {
    paint_herd_portrait(sheet)
  }
}

fn paint_lone_portrait(sheet: Sheet, gazelle: Gazelle) {
  paint_backdrop(sheet, 0.14 + 0.144 * F64(Int(gazelle)))
  paint_leap(sheet, gazelle, at(sheet.width / 2.0, sheet.height * 0.58), sheet.height * 1.08)
}

fn paint_herd_portrait(sheet: Sheet) {
  paint_backdrop(sheet, 0.5)
  for index, gazelle in Gazelle.all {
    across = 0.17 + 0.132 * F64(index)
    down = if index % 2 == 0 { 0.4 } else { 0.72 }
    paint_leap(sheet, gazelle, at(sheet.width * across, sheet.height * down), sheet.height * 0.58)
  }
}

// The sun is this share of the way across.
fn paint_backdrop(sheet: Sheet, sun: F64) {
  (width, height) = (sheet.width, sheet.height)
  sheet.box(at(0.0, 0.0), at(width, height), "#f6e9c8")
  sheet.dot(at(width * sun, height * 0.7), height * 0.34, "#f9cf6b")
  sheet.oval(at(width / 2.0, height), width * 0.7, height * 0.22, "#6f9a55")
}

fn paint_leap(sheet: Sheet, gazelle: Gazelle, center: Vector, length: F64) {
  sheet.placed(center, 0.0, () => {
    sheet.pen.scale(length, length)
    paint_profile(sheet, gazelle)
  })
}

fn paint_key(sheet: Sheet) {
  sheet.line([at(-0.08, 0.0), at(-0.08, -0.18)], 0.035, ink)
  for x in [-0.13, -0.03] {
    sheet.dot(at(x, -0.19), 0.058, ink)
    sheet.dot(at(x, -0.19), 0.045, steel)
  }
}
