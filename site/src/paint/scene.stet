// A chase at one moment, put together from the ground up.
import browser
import ../rules/chase { Chase }
import ../rules/gazelles { dust_of }
import ../rules/vector { Vector }
import ./animals { paint_cheetah, paint_gazelle }
import ./camera { Camera }
import ./colors { coat_of, gold, ink }
import ./ground { paint_ground }
import ./pose { poses_at, tick_of }
import ./sheet { Sheet, at }
import ./signs { paint_signs }
import ./traces {
  paint_field_of_view, paint_old_track, paint_sight_lines, paint_skids, paint_tracks,
}

pub fn paint_scene(sheet: Sheet, chase: Chase, previous: Chase, clock: F64, shows_all: Bool) {
  size = at(sheet.width, sheet.height)
  camera = if shows_all {
    Camera.over_all(chase, size)
  } else {
    Camera.directed(chase, clock, size)
  }

  poses = poses_at(chase, clock)
  so_far = chase.until(tick_of(clock))
  in_meters(sheet, camera, () => {
    paint_ground(sheet, camera, dust_of(chase.gazelle))
    paint_field_of_view(sheet, camera, poses.cheetah)
    paint_old_track(sheet, camera, previous.frames)
    paint_skids(sheet, so_far, clock)
    paint_sight_lines(sheet, camera, so_far, poses)
    paint_tracks(sheet, camera, so_far, chase.gazelle)
  })

  paint_signs(sheet, camera, chase, clock)
  in_meters(sheet, camera, () => {
    paint_gazelle(sheet, poses.gazelle, chase.gazelle)
    paint_cheetah(sheet, poses.cheetah, poses.tail)
  })
}

// A small map of the chase up to a tick.
pub fn paint_map(sheet: Sheet, chase: Chase, tick: Int) {
  camera = Camera.over_all(chase, at(sheet.width, sheet.height))
  now = chase.at(tick)
  in_meters(sheet, camera, () => {
    paint_ground(sheet, camera, dust_of(chase.gazelle))
    paint_tracks(sheet, camera, chase.until(tick), chase.gazelle)
    for (runner, color) in [(now.gazelle, coat_of(chase.gazelle)), (now.cheetah, gold)] {
      sheet.dot(runner.position, camera.meters(4.5), ink)
      sheet.dot(runner.position, camera.meters(3.2), color)
    }
  })
}

fn in_meters(sheet: Sheet, camera: Camera, paint: fn()) {
  sheet.placed(camera.pixel_of(Vector {}), 0.0, () => {
    sheet.pen.scale(camera.scale, camera.scale)
    paint()
  })
}
