import ../rules/focus { Focus }
import ../rules/gazelles { Gazelle }
import ../rules/heat { Heat }
import ../rules/helpers { herder, wired }
import ../rules/hunt { Hunt }
import ../rules/wiring { Wire }

fn shows(camera: Camera, place: Vector) -> Bool {
  pixel = camera.pixel_of(place)
  0.0 < pixel.x < camera.size.x and 0.0 < pixel.y < camera.size.y
}

test "the camera never loses either animal" (gazelle: Gazelle, wires: List<Wire>) {
  heat = Heat.played_out(gazelle, wired(wires))
  reel = Reel.of_heat(heat)
  for tick in 0..=heat.last_tick() + pull_back_ticks by 10 {
    camera = Camera.directed(reel, F64(tick), Vector { x: 360.0, y: 300.0 })
    expect shows(camera, heat.at(tick).cheetah.position)
    expect shows(camera, heat.at(tick).gazelle.position)
  }
}

test "in the herd, it never loses the cheetah or the gazelle that it's watching" (
  focus: Focus,
  wires: List<Wire>,
) {
  set_time_limit(120s)
  reel = Reel(Hunt.played_out(wired(herder().wires + wires).with_focus(focus)), :herd)
  for tick in 0..=reel.last_tick() + pull_back_ticks by 10 {
    camera = Camera.directed(reel, F64(tick), Vector { x: 360.0, y: 300.0 })
    expect shows(camera, reel.at(tick).cheetah.position)
    if reel.at(tick).watched is some(gazelle) {
      expect shows(camera, reel.member_at(tick, gazelle).body.position)
    }
  }
}

test "all six are in the picture at their marks" {
  reel = Reel(Hunt(herder()), :herd)
  camera = Camera.directed(reel, 0.0, Vector { x: 840.0, y: 400.0 })
  expect reel.at(0).members.all(it => shows(camera, it.body.position))
}
