fn look_at(degrees: F64, meters: F64, facing: F64 = 0.0) -> Sighting? {
  look(Runner(Vector {}, facing.to_radians()), Vector.toward(degrees.to_radians()) * meters)
}

test "the view ends 75 degrees to each side, and 30 meters out" {
  side = each(-1.0, 1.0)
  expect look_at(74.0 * side, 29.0) is not none
  expect look_at(76.0 * side, 2.0) is none
  expect look_at(180.0 * side, 2.0) is none
  expect look_at(0.0, 31.0) is none
}

test "the view turns with the cheetah, however many laps it has run" {
  expect look_at(-170.0, 5.0, facing: 170.0 + 720.0) is not none
  expect look_at(0.0, 5.0, facing: 170.0 + 720.0) is none
}

test "a gazelle on the left, coming closer and sliding right" {
  signals = Signals.between(look_at(-30.5, 5.1), look_at(-30.0, 5.0))

  // She fills 0.2920 and then 0.2978 radians, and half a degree a tick is 0.436 radians a second.
  expect Signal.all.map(signal => signals.level(signal)) == [-400, 436, 596, 576, 400]
}

test "the cheetah's own turning isn't drift" {
  expect Signals.between(look_at(10.0, 5.0), look_at(10.0, 5.0, facing: 3.0)).drift == 0
}
