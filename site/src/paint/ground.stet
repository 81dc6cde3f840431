// The grass and the dust. Everything here is painted in meters.
import browser
import math { tau }
import ../rules/gazelles { Patch }
import ../rules/vector { Vector }
import ./camera { Camera }
import ./sheet { Sheet, at }

const grass = "#6f9a55"
const dust = "#e2c592"

// From further off than these many pixels to a meter, the scenery would only be noise.
const meadow_scale = 4.0
const detail_scale = 9.0

pub fn paint_ground(sheet: Sheet, camera: Camera, patches: [Patch]) {
  sheet.dot(camera.center, camera.meters(camera.size.length()), grass)
  if camera.scale > meadow_scale {
    for place in scattered(camera, 9.0) { paint_meadow(sheet, place) }
  }

  if camera.scale > detail_scale {
    for place in scattered(camera, 2.4) { paint_tuft(sheet, place) }
  }

  for patch in patches { sheet.dot(patch.center, patch.radius + 0.22, "#9fae68") }
  for patch in patches { sheet.dot(patch.center, patch.radius, dust) }
  if camera.scale > detail_scale {
    for patch in patches { paint_ripples(sheet, patch) }
  }
}

// One place in each square of a grid, for the squares in view and a border around them.
fn scattered(camera: Camera, spacing: F64) -> List<Vector> {
  (first, last) = (camera.place_of(Vector {}) / spacing, camera.place_of(camera.size) / spacing)
  var places = List<Vector>()
  for column in first.x.to_int_clamped() - 2..=last.x.to_int_clamped() + 1 {
    for row in first.y.to_int_clamped() - 2..=last.y.to_int_clamped() + 1 {
      corner = at(F64(column), F64(row))
      places.push((corner + at(noise(corner, 1.0), noise(corner, 2.0))) * spacing)
    }
  }

  places
}

// A number from 0 to 1 that looks random, but is always the same for a place and a salt.
pub fn noise(place: Vector, salt: F64) -> F64 {
  ((place.x * 12.9898 + place.y * 78.233 + salt * 37.719).sin() * 43758.5453).floor_mod(1.0)
}

fn paint_meadow(sheet: Sheet, place: Vector) {
  color = if noise(place, 3.0) < 0.5 { "rgb(200 205 110 / 0.1)" } else { "rgb(30 90 60 / 0.07)" }
  sheet.oval(place, 3.5 + 3.0 * noise(place, 4.0), 2.0 + 2.0 * noise(place, 5.0), color)
}

fn paint_tuft(sheet: Sheet, root: Vector) {
  kind = noise(root, 6.0)
  blades = [at(-0.17, -0.2), at(-0.03, 0.0), at(0.0, -0.3), at(0.03, 0.0), at(0.18, -0.22)]
  sheet.line(blades.map(tip => root + tip), 0.045, if kind < 0.6 { "#578348" } else { "#92b367" })
  if kind < 0.08 { sheet.dot(root + at(0.0, -0.33), 0.07, "#f6edc9") }
}

// The ripples lie on a sunflower's spiral, which spreads them evenly over a circle.
fn paint_ripples(sheet: Sheet, patch: Patch) {
  count = (patch.radius * patch.radius).to_int_clamped()
  for index in 0..count {
    out = (patch.radius - 0.6) * ((F64(index) + 0.5) / F64(count)).sqrt()
    place = patch.center + Vector.toward(F64(index) * tau * 0.382) * out
    if index % 3 == 0 {
      sheet.oval(place, 0.1, 0.07, "#c4a272")
    } else {
      sheet.line(
        [place - at(0.3, 0.0), place - at(0.0, 0.07), place + at(0.3, 0.0)],
        0.05,
        "#d3b27e",
      )
    }
  }
}
