// A chase at one moment, put together from the ground up.
import browser
import ../rules/chase { Chase }
import ../rules/gazelles { dust_of }
import ../rules/vector { Vector }
import ./animals { paint_cheetah, paint_gazelle }
import ./camera { Camera }
import ./ground { paint_ground }
import ./pose { poses_at }
import ./sheet { Sheet, at }

pub fn paint_scene(sheet: Sheet, chase: Chase, clock: F64) {
  camera = Camera.following(chase, clock, at(sheet.width, sheet.height))
  poses = poses_at(chase, clock)
  in_meters(sheet, camera, () => {
    paint_ground(sheet, camera, dust_of(chase.gazelle))
    paint_gazelle(sheet, poses.gazelle, chase.gazelle)
    paint_cheetah(sheet, poses.cheetah, poses.tail)
  })
}

fn in_meters(sheet: Sheet, camera: Camera, paint: fn()) {
  sheet.placed(camera.pixel_of(Vector {}), 0.0, () => {
    sheet.pen.scale(camera.scale, camera.scale)
    paint()
  })
}
