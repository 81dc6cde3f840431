// The marks that explain a chase: what the cheetah could see, where it looked, and where it ran.
import browser
import math { tau }
import ../rules/frame { Frame }
import ../rules/gazelles { Gazelle }
import ../rules/sight { half_view, view_range }
import ../rules/vector { Vector }
import ./camera { Camera }
import ./colors { coat_of, gold, ink }
import ./ground { noise }
import ./pose { Pose, Poses }
import ./sheet { Sheet, at }

const ticks_between_sight_lines = 5

// A past sight line runs on this many meters beyond the gazelle, so that its angle is easy to see.
const overrun = 2.5

// In the herd, sight lines start at least this many pixels apart, at this many meters a tick.
const sight_line_spacing = 22.0
const typical_stride = 0.2

// A camera is far off at this many pixels to a meter, or fewer.
const far_off_scale = 6.0

const puff_ticks = 22.0

type Gaze { gazelle: Gazelle, eyes: Vector, prey: Vector }

// Shades all that the cheetah can't see.
pub fn paint_field_of_view(sheet: Sheet, camera: Camera, eyes: Pose) {
  pen = sheet.pen
  beyond_picture = (camera.center - eyes.position).length() + camera.meters(camera.size.length())
  sheet.placed(eyes.position, eyes.heading, () => {
    cone = Path2D()
    cone.move_to(0, 0)
    cone.arc(0, 0, view_range, -half_view, half_view)
    cone.close_path()

    unseen = Path2D()
    unseen.arc(0, 0, beyond_picture + view_range, 0, tau)
    unseen.add_path(cone)
    pen.fill_style = "rgb(10 35 45 / 0.34)"
    pen.fill(unseen, :evenodd)
    pen.stroke_style = "rgb(255 250 210 / 0.45)"
    pen.line_width = camera.meters(1.5)
    pen.stroke(cone)
  })
}

// Lines that stay parallel mean a collision course, and lines that fan out mean an overshoot.
pub fn paint_sight_lines(sheet: Sheet, camera: Camera, so_far: [Frame], now: Poses) {
  for tick in 0..so_far.size by ticks_between_sight_lines {
    frame = so_far[tick]
    seen = frame.sighting else continue
    end = frame.members[0].body.position + Vector.toward(seen.direction) * overrun
    sheet.line([frame.cheetah.position, end], camera.meters(1.0), "rgb(255 255 240 / 0.42)")
  }

  if so_far[so_far.size - 1].sighting is none { return }
  sheet.line([now.cheetah.position, now.gazelles[0].position], camera.meters(2.5), "white")
}

// These have the same colors as the tracks, so they're edged with ink and end in a bead. From far
// off there are fewer, so that they don't run together.
pub fn paint_herd_sight_lines(sheet: Sheet, camera: Camera, so_far: [Frame], now: Poses) {
  var past = List<Gaze>()
  for tick in 0..so_far.size by ticks_between_herd_sight_lines(camera) {
    frame = so_far[tick]
    gazelle = frame.watched else continue
    past.push(Gaze {
      gazelle,
      eyes: frame.cheetah.position,
      prey: frame.members[Int(gazelle)].body.position,
    })
  }

  paint_gazes(sheet, camera, past, 2.2)
  gazelle = so_far[so_far.size - 1].watched else return
  present = Gaze { gazelle, eyes: now.cheetah.position, prey: now.gazelles[Int(gazelle)].position }
  paint_gazes(sheet, camera, [present], 4.0)
}

// It doubles as the camera pulls back, so lines drop out but none of them moves.
fn ticks_between_herd_sight_lines(camera: Camera) -> Int {
  var ticks = 2 * ticks_between_sight_lines
  while F64(ticks) * typical_stride < camera.meters(sight_line_spacing) { ticks *= 2 }
  ticks
}

// All the ink goes down first, so that where lines overlap it doesn't hide their color.
fn paint_gazes(sheet: Sheet, camera: Camera, gazes: [Gaze], pixels: F64) {
  for gaze in gazes { paint_gaze(sheet, gaze, camera.meters(pixels + 2.2), ink) }
  for gaze in gazes {
    paint_gaze(sheet, gaze, camera.meters(pixels), coat_of(gaze.gazelle))
  }
}

fn paint_gaze(sheet: Sheet, gaze: Gaze, width: F64, color: Str) {
  sheet.line([gaze.eyes, gaze.prey], width, color)
  sheet.dot(gaze.prey, width, color)
}

// The widths are in pixels.
pub data TrackStyle { cheetah_width: F64, gazelle_width: F64, gazelle_opacity: F64 = 1.0 }

// The herd's six tracks would drown the sight lines, so they're thin and faint.
pub const faint_tracks = TrackStyle {
  cheetah_width: 2.5,
  gazelle_width: 1.25,
  gazelle_opacity: 0.55,
}

// From far off, as on a tab's map, they're thinner so that the turns can still be made out.
pub fn bold_tracks(camera: Camera) -> TrackStyle {
  width = if camera.scale > far_off_scale { 3.5 } else { 2.0 }
  TrackStyle { cheetah_width: width, gazelle_width: width }
}

pub fn paint_tracks(sheet: Sheet, camera: Camera, so_far: [Frame], style: TrackStyle) {
  sheet.pen.global_alpha = style.gazelle_opacity
  for index, member in so_far[0].members {
    track = so_far.map(it => it.members[index].body.position)
    sheet.line(track, camera.meters(style.gazelle_width), coat_of(member.gazelle))
  }

  sheet.pen.global_alpha = 1.0
  sheet.line(so_far.map(it => it.cheetah.position), camera.meters(style.cheetah_width), gold)
}

pub fn paint_old_track(sheet: Sheet, camera: Camera, frames: [Frame]) {
  for tick in 2..frames.size by 2 {
    sheet.dot(frames[tick].cheetah.position, camera.meters(2.0), ink)
  }
}

// Where the cheetah asked for more grip than there was, it scores the ground and kicks up a cloud.
pub fn paint_skids(sheet: Sheet, so_far: [Frame], clock: F64) {
  for tick in 1..so_far.size {
    (from, to) = (so_far[tick - 1].cheetah, so_far[tick].cheetah)
    if not to.push.is_skidding { continue }
    for side in [-0.26, 0.26] {
      paw = Vector.toward(to.heading + tau / 4.0) * side
      sheet.line([from.position + paw, to.position + paw], 0.11, "#4a3320")
    }

    age = (clock - F64(tick)) / puff_ticks
    if age < 1.0 {
      paint_puff(sheet, to.position - Vector.toward(to.heading) * 0.8, age)
    }
  }
}

fn paint_puff(sheet: Sheet, source: Vector, age: F64) {
  wind = at(noise(source, 1.0) - 0.5, noise(source, 2.0) - 0.5)
  color = "rgb(245 228 190 / {(0.3 * (1.0 - age)).to_fixed(3)})"
  sheet.dot(source + wind * (0.6 + age * 2.0), 0.15 + age * 0.5, color)
}
