// A chase at one moment, put together from the ground up.
import browser
import ../rules/reel { Reel }
import ../rules/vector { Vector }
import ./animals { paint_cheetah, paint_gazelle }
import ./camera { Camera }
import ./colors { coat_of, gold, ink }
import ./ground { paint_ground }
import ./pose { poses_at, tick_of }
import ./sheet { Sheet, at }
import ./signs { paint_signs }
import ./traces {
  bold_tracks, faint_tracks, paint_field_of_view, paint_herd_sight_lines, paint_old_track,
  paint_sight_lines, paint_skids, paint_tracks,
}

// The herd covers so much ground that its animals are drawn at no fewer pixels to a meter than
// this.
const smallest_animal_scale = 17.0

pub fn paint_scene(sheet: Sheet, reel: Reel, previous: Reel, clock: F64, shows_all: Bool) {
  size = at(sheet.width, sheet.height)
  camera = if shows_all { Camera.over_all(reel, size) } else { Camera.directed(reel, clock, size) }

  poses = poses_at(reel, clock)
  so_far = reel.frames_by(tick_of(clock))
  in_meters(sheet, camera, () => {
    paint_ground(sheet, camera, reel.dust())
    paint_field_of_view(sheet, camera, poses.cheetah)
    paint_old_track(sheet, camera, previous.frames)
    paint_skids(sheet, so_far, clock)
    if reel.quarry == :herd {
      paint_tracks(sheet, camera, so_far, faint_tracks)
      paint_herd_sight_lines(sheet, camera, so_far, poses)
    } else {
      paint_sight_lines(sheet, camera, so_far, poses)
      paint_tracks(sheet, camera, so_far, bold_tracks(camera))
    }
  })

  paint_signs(sheet, camera, reel, clock)
  zoom = if reel.quarry == :herd { max(1.0, smallest_animal_scale / camera.scale) } else { 1.0 }
  in_meters(sheet, camera, () => {
    for index, member in reel.at(0).members {
      pose = poses.gazelles[index]
      enlarged(sheet, pose.position, zoom, () => paint_gazelle(sheet, pose, member.gazelle))
    }

    enlarged(
      sheet,
      poses.cheetah.position,
      zoom,
      () => paint_cheetah(sheet, poses.cheetah, poses.tail),
    )
  })
}

fn enlarged(sheet: Sheet, center: Vector, zoom: F64, paint: fn()) {
  sheet.placed(center * (1.0 - zoom), 0.0, () => {
    sheet.pen.scale(zoom, zoom)
    paint()
  })
}

// A small map of the chase up to a tick.
pub fn paint_map(sheet: Sheet, reel: Reel, tick: Int) {
  camera = Camera.over_all(reel, at(sheet.width, sheet.height))
  now = reel.at(tick)
  in_meters(sheet, camera, () => {
    paint_ground(sheet, camera, reel.dust())
    paint_tracks(sheet, camera, reel.frames_by(tick), bold_tracks(camera))
    for member in now.members {
      paint_pin(sheet, camera, member.body.position, coat_of(member.gazelle))
    }

    paint_pin(sheet, camera, now.cheetah.position, gold)
  })
}

fn paint_pin(sheet: Sheet, camera: Camera, place: Vector, color: Str) {
  sheet.dot(place, camera.meters(4.5), ink)
  sheet.dot(place, camera.meters(3.2), color)
}

fn in_meters(sheet: Sheet, camera: Camera, paint: fn()) {
  sheet.placed(camera.pixel_of(Vector {}), 0.0, () => {
    sheet.pen.scale(camera.scale, camera.scale)
    paint()
  })
}
