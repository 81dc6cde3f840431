// The tin animals, from above. Each is painted in meters, with its nose toward positive x.
import browser
import math { tau }
import ../rules/gazelles { Gazelle }
import ../rules/vector { Vector }
import ./colors { coat_of, cream, gold, ink, steel }
import ./pose { Pose }
import ./sheet { Sheet, at }

const shadow = "rgb(20 35 20 / 0.25)"

// The width of the ink around each piece of tin.
const edge = 0.06

const cheetah_body =
  "M.62 0C.62 -.26 .3 -.29 .1 -.22C-.1 -.15 -.2 -.16 -.36 -.22C-.75 -.3 -.78 -.05 -.78 0"
    + "C-.78 .05 -.75 .3 -.36 .22C-.2 .16 -.1 .15 .1 .22C.3 .29 .62 .26 .62 0Z"

const cheetah_head =
  "M.26 0C.26 -.1 .15 -.11 .1 -.15C-.05 -.26 -.27 -.18 -.27 0C-.27 .18 -.05 .26 .1 .15"
    + "C.15 .11 .26 .1 .26 0Z"

const cheetah_spots = [
  (0.46, 0.08), (0.33, 0.16), (0.27, 0.05), (0.15, 0.13), (-0.22, 0.09), (-0.38, 0.13),
  (-0.5, 0.05), (-0.58, 0.14),
]

const gazelle_body =
  "M.42 0C.42 -.2 .1 -.23 -.1 -.22C-.4 -.24 -.62 -.18 -.62 0C-.62 .18 -.4 .24 -.1 .22"
    + "C.1 .23 .42 .2 .42 0Z"

const gazelle_rump =
  "M-.42 -.2C-.55 -.17 -.6 -.1 -.6 0C-.6 .1 -.55 .17 -.42 .2C-.47 .1 -.47 -.1 -.42 -.2Z"

const gazelle_head =
  "M.36 0C.34 -.06 .18 -.12 .1 -.11L-.05 -.27L0 -.07L0 .07L-.05 .27L.1 .11C.18 .12 .34 .06 .36 0Z"

// A cheetah's position is that of its eyes, so its body trails behind, along the curve of its turn.
pub fn paint_cheetah(sheet: Sheet, pose: Pose, tail: F64) {
  sheet.placed(pose.position, pose.heading - pose.turn_rate * 0.14, () => {
    sheet.pen.translate(-0.78, 0)
    sheet.oval(at(0.02, 0.14), 1.02, 0.36, shadow)
    sheet.pen.scale(1.0 + 0.06 * gallop(pose, 4.0), 1)
    paint_legs(sheet, at(0.42, 0.2), gallop(pose, 4.0), 0.1, gold)
    paint_tail(sheet, tail)
    sheet.outlined(cheetah_body, edge, gold)
    sheet.line([at(-0.74, 0.0), at(0.58, 0.0)], 0.018, "#b9791a")
    for (x, y) in cheetah_spots { paint_pair(sheet, at(x, y), 0.036, ink) }
    paint_key(sheet, pose, gold)
  })

  sheet.placed(pose.position, pose.heading, () => paint_cheetah_head(sheet))
}

fn paint_cheetah_head(sheet: Sheet) {
  paint_pair(sheet, at(-0.17, 0.19), 0.085, ink)
  paint_pair(sheet, at(-0.16, 0.19), 0.045, gold)
  sheet.outlined(cheetah_head, edge, gold)
  sheet.oval(at(0.17, 0.0), 0.07, 0.075, cream)
  for side in [-1.0, 1.0] {
    sheet.line([at(0.04, 0.09 * side), at(0.2, 0.08 * side)], 0.025, ink)
  }

  paint_pair(sheet, at(0.02, 0.095), 0.055, ink)
  paint_pair(sheet, at(0.025, 0.095), 0.032, "#c9fbff")
  paint_pair(sheet, at(-0.13, 0.05), 0.022, ink)
  sheet.dot(at(0.24, 0.0), 0.035, ink)
}

// The tail is a chain of beads, each turned a little further than the last.
fn paint_tail(sheet: Sheet, swing: F64) {
  var joints: List<Vector> = [at(-0.74, 0.0)]
  for link in 0..9 {
    joints.push(joints[link] - Vector.toward(-swing * (0.5 + F64(link) * 0.13)) * 0.115)
  }

  sheet.line(joints, 0.14, ink)
  sheet.line(joints, 0.085, gold)
  for link in [3, 5, 7] { sheet.dot(joints[link], 0.05, ink) }
  sheet.dot(joints[9], 0.048, cream)
}

pub fn paint_gazelle(sheet: Sheet, pose: Pose, gazelle: Gazelle) {
  coat = coat_of(gazelle)
  sheet.placed(pose.position, pose.heading, () => {
    sheet.pen.scale(1, 0.82)
    sheet.oval(at(0.0, 0.14), 0.76, 0.3, shadow)
    paint_legs(sheet, at(0.3, 0.11), gallop(pose, 2.6), 0.055, cream)
    sheet.line([at(-0.6, 0.0), at(-0.74, 0.0)], 0.08, ink)
    paint_limb(sheet, [at(0.3, 0.0), at(0.66, 0.0)], 0.11, coat)
    sheet.outlined(gazelle_body, edge, coat)
    sheet.shape(gazelle_rump, cream)
    for side in [-1.0, 1.0] {
      sheet.line([at(-0.32, 0.16 * side), at(0.18, 0.14 * side)], 0.035, cream)
    }

    sheet.placed(at(-0.12, 0.0), 0.0, () => paint_key(sheet, pose, coat))
    sheet.placed(at(0.64, 0.0), pose.turn_rate * 0.2, () => paint_gazelle_head(sheet, coat))
  })
}

fn paint_gazelle_head(sheet: Sheet, coat: Str) {
  sheet.outlined(gazelle_head, edge, coat)
  sheet.dot(at(0.34, 0.0), 0.03, ink)
  for side in [-1.0, 1.0] {
    horn = [
      at(0.13, 0.04 * side),
      at(-0.05, 0.07 * side),
      at(-0.2, 0.13 * side),
      at(-0.33, 0.09 * side),
    ]
    sheet.line(horn, 0.045, ink)
  }
}

// From -1, with the legs gathered, to 1, at full stretch. An animal that's standing is between.
fn gallop(pose: Pose, stride_meters: F64) -> F64 { (pose.meters_run / stride_meters * tau).sin() }

// The hips mirror the shoulder, front to back and side to side.
fn paint_legs(sheet: Sheet, shoulder: Vector, stretch: F64, width: F64, color: Str) {
  for (end, side) in [(1.0, 1.0), (1.0, -1.0), (-1.2, 1.0), (-1.2, -1.0)] {
    reach = 0.2 + stretch * (0.36 + 0.07 * side)
    leg = [shoulder, shoulder + at(reach * 0.4, 0.11), shoulder + at(reach, 0.1)]
    paint_limb(sheet, leg.map(joint => at(joint.x * end, joint.y * side)), width, color)
  }
}

// The key turns as the animal runs, and the coat shows through its holes.
fn paint_key(sheet: Sheet, pose: Pose, coat: Str) {
  sheet.placed(Vector {}, 0.5 + pose.meters_run * 0.9, () => {
    paint_pair(sheet, at(0.0, 0.12), 0.115, ink)
    paint_pair(sheet, at(0.0, 0.12), 0.09, steel)
    sheet.dot(Vector {}, 0.05, steel)
    paint_pair(sheet, at(0.0, 0.13), 0.045, coat)
  })
}

fn paint_limb(sheet: Sheet, joints: [Vector], width: F64, color: Str) {
  sheet.line(joints, width + edge, ink)
  sheet.line(joints, width, color)
}

// A dot, and its mirror image across the spine.
fn paint_pair(sheet: Sheet, center: Vector, radius: F64, color: Str) {
  sheet.dot(center, radius, color)
  sheet.dot(at(center.x, -center.y), radius, color)
}
