import ./helpers { wire, wired }
import ./wiring { Wire }

// Runs with the prey held at the same place on the cheetah's eyes, like a carrot on a stick.
fn lure(edit cheetah: Cheetah, degrees: F64, ticks: Int) {
  for _ in 0..ticks {
    line = Vector.toward(cheetah.body.heading + degrees.to_radians())
    cheetah.watch(cheetah.body.position + line * 8.0)
    cheetah.run(:grass)
  }
}

fn cruising(wires: [Wire]) -> Cheetah {
  var cheetah = Cheetah(wired(wires))
  lure(edit cheetah, 180.0, 300)
  cheetah
}

test "however it's wired, it runs straight on while its prey is behind it" (wires: List<Wire>) {
  var cheetah = Cheetah(wired(wires))
  lure(edit cheetah, each(-76.0, 120.0), 200)
  expect cheetah.body.position.y == 0.0 and cheetah.tail == 0.0
  expect cheetah.body.speed.is_near(12.0, 0.01)
}

test "a bearing wire turns it toward the prey, and a reversed one turns it away" {
  strength = each(-100, 100)
  var cheetah = cruising([wire(:bearing, :steering, strength)])
  lure(edit cheetah, 20.0, 30)
  expect cheetah.body.heading * F64(strength) > 0.0
}

test "a tail starts a turn sooner, but can't make it tighter" {
  var plain = cruising([wire(:bearing, :steering, 100)])
  var tailed = cruising([wire(:bearing, :steering, 100), wire(:bearing, :tail, 100)])
  lure(edit plain, 45.0, 10)
  lure(edit tailed, 45.0, 10)
  expect tailed.body.turn_rate > 2.0 * plain.body.turn_rate

  lure(edit plain, 45.0, 100)
  lure(edit tailed, 45.0, 100)
  expect plain.body.turn_rate.is_near(14.0 / 12.0, 0.001)
  expect tailed.body.turn_rate.is_near(14.0 / 12.0, 0.001)
}

test "the speed motor sets a pace from 6 to 18 meters a second" {
  (strength, pace) = each((-200, 6.0), (200, 18.0))
  var cheetah = cruising([wire(:off_center, :speed, strength)])
  lure(edit cheetah, 60.0, 200)
  expect cheetah.body.speed.is_near(pace, 0.01)
}

test "turning from Dash to Hook blanks Drift and Looming for a tick, but not what's in a wire" {
  var cheetah = Cheetah(wired([wire(:bearing, :steering, 100)]))
  for _ in 0..10 { cheetah.watch(Vector.toward((-40.0).to_radians()) * 8.0) }

  var steering = List<Int>()
  for tick in 0..6 {
    hook = Vector.toward((5.0 + 0.5 * F64(tick)).to_radians()) * (12.0 - 0.1 * F64(tick))
    if tick == 0 { cheetah.watch_afresh(hook) } else { cheetah.watch(hook) }
    steering.push(cheetah.orders().steering)
  }

  // She fills 0.12484 and then 0.12588 radians, and half a degree a tick is 0.436 radians a second.
  expect cheetah.seen[10] == Signals { bearing: 67, size: 250, is_watching: true }
  expect cheetah.seen[11]
    == Signals { bearing: 73, drift: 436, size: 252, looming: 105, is_watching: true }
  expect steering == [-533, -533, -533, -533, -533, 67]
}
