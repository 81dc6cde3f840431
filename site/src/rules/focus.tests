import ./sight { Signals }

const eyes = Runner(Vector {}, 0.0)

fn place(meters: F64, degrees: F64) -> Vector? { Vector.toward(degrees.to_radians()) * meters }

// Ziggy is too far aside, Whirl is too far off, and the last two are behind.
fn field() -> List<Vector?> {
  [
    place(8.0, -40.0),
    place(3.0, 100.0),
    place(12.0, 5.0),
    place(31.0, 0.0),
    place(2.0, 180.0),
    place(5.0, -150.0),
  ]
}

test "Nearest watches Dash at 53% left, and Straight ahead watches Hook at 7% right" {
  (focus, gazelle, bearing) =
    each((Focus.nearest, Gazelle.dash, -533), (:straight_ahead, :hook, 67))
  for had in [none, some(Gazelle.dash), some(:ziggy), some(:hook)] {
    expect focus.choose(eyes, field(), had) == gazelle
  }

  prey = field()[Int(gazelle)] else panic("she's untagged")
  expect Signals.between(none, look(eyes, prey)).bearing == bearing
}

test "Locked on keeps Hook, but takes the nearest if it had nobody that it can still see" {
  expect Focus.locked_on.choose(eyes, field(), :hook) == :hook
  expect Focus.locked_on.choose(eyes, field(), :ziggy) == :dash
  expect Focus.locked_on.choose(eyes, field(), none) == :dash
}

test "once Dash is tagged all three watch Hook, and once she is too they watch nobody" (
  focus: Focus,
  had: Gazelle?,
) {
  var places = field()
  places[Int(Gazelle.dash)] = none
  expect focus.choose(eyes, places, had) == :hook
  places[Int(Gazelle.hook)] = none
  expect focus.choose(eyes, places, had) is none
}

test "a tie goes to the earlier tab, whichever side she's on" (focus: Focus) {
  side = each(-20.0, 20.0)
  places = [none, place(9.0, side), none, place(9.0, -side), place(9.0, side), none]
  expect focus.choose(eyes, places, none) == :ziggy
}
