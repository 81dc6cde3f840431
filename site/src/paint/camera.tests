import ../rules/chase { Chase }
import ../rules/gazelles { Gazelle }
import ../rules/helpers { wired }
import ../rules/wiring { Wire }

fn shows(camera: Camera, place: Vector) -> Bool {
  pixel = camera.pixel_of(place)
  0.0 < pixel.x < camera.size.x and 0.0 < pixel.y < camera.size.y
}

test "the camera never loses either animal" (gazelle: Gazelle, wires: List<Wire>) {
  chase = Chase.played_out(gazelle, wired(wires))
  reel = Reel.of_heat(chase)
  for tick in 0..=chase.last_tick() + pull_back_ticks by 10 {
    camera = Camera.directed(reel, F64(tick), Vector { x: 360.0, y: 300.0 })
    expect shows(camera, chase.at(tick).cheetah.position)
    expect shows(camera, chase.at(tick).gazelle.position)
  }
}
