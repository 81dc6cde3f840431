import ./helpers { wire, wired }

test "a blip comes out of a wire once, after its delay, scaled by its strength" {
  wiring = wired([wire(:drift, :tail, -150, delay: 3)])
  seen = [Signals { drift: 400 }] + List.filled(5, Signals {})
  expect List.filled_by(6, tick => wiring.orders(seen[..=tick]).tail) == [0, 0, 0, -600, 0, 0]
}

test "wires to a motor add up as far as its limit, and leave the others alone" {
  wiring = wired([
    wire(:bearing, :steering, 100),
    wire(:drift, :steering, 50),
    wire(:size, :speed, 200),
    wire(:off_center, :speed, 100),
  ])
  seen = List.filled(6, Signals { bearing: -300, drift: 200, size: 450 })
  expect wiring.orders(seen) == Orders { steering: -200, tail: 0, speed: 1000 }
}

test "a full board refuses a seventh wire, but its wires can be changed and cut" {
  var wiring = wired(Signal.all.map(signal => wire(signal, :speed, 10)) + [wire(:size, :tail, 10)])
  expect not wiring.connect(wire(:drift, :tail, 70))
  expect wiring.connect(wire(:size, :tail, 70))
  expect wiring.on(Route { signal: :size, motor: :tail })?.strength == 70
  wiring.cut(Route { signal: :size, motor: :speed })
  expect wiring.connect(wire(:drift, :tail, 70))
}
