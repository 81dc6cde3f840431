import ./helpers { wire, wired }
import ./gazelles { Patch }
import ./vector { Vector }
import ./wiring { Wire }

test "a chase ends in a tag, a lost gazelle or a spent spring" {
  expect Chase.played_out(:dash, Wiring.straight_aim()).ending() == :tagged

  blind = Chase.played_out(:dash, Wiring())
  expect blind.ending() == :lost and blind.frames.count(it => it.sighting is none) == 60

  timid =
    Chase.played_out(:dash, wired([wire(:bearing, :steering, 100), wire(:size, :speed, -200)]))
  expect timid.ending() == :wound_down and timid.last_tick() == 500
}

// This measures a track as a surveyor would, without the pushes that the runners report.
fn expect_within_grip(track: [Vector], dust: [Patch]) {
  for at in 1..track.size - 1 {
    acceleration = (track[at + 1] - track[at] * 2.0 + track[at - 1]).length() / (0.02 * 0.02)
    is_on_dust = dust.any(patch => (patch.center - track[at]).length() < patch.radius)
    expect acceleration <= (if is_on_dust { 6.0 } else { 14.0 }) + 1e-6
  }
}

test "no track bends or quickens more than the ground under it allows" (
  gazelle: Gazelle,
  wires: List<Wire>,
) {
  chase = Chase.played_out(gazelle, wired([wire(:bearing, :steering, 100)] + wires))
  expect_within_grip(chase.frames.map(it => it.cheetah.position), dust_of(gazelle))
  expect_within_grip(chase.frames.map(it => it.gazelle.position), dust_of(gazelle))
}

test "a chase records a sighting just when the gazelle is inside the cone" (
  gazelle: Gazelle,
  wires: List<Wire>,
) {
  for frame in Chase.played_out(gazelle, wired(wires)).frames {
    ahead = frame.line().dot(Vector.toward(frame.cheetah.heading))
    is_inside = frame.gap() <= 30.0 and ahead >= frame.gap() * 75.0.to_radians().cos()
    expect (frame.sighting is not none) == is_inside
  }
}

test "a tag comes at the first tick within a meter" {
  chase = Chase.played_out(:dash, Wiring.straight_aim())
  expect chase.at(chase.last_tick()).gap() <= 1.0 < chase.at(chase.last_tick() - 1).gap()
}
