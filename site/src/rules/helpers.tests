import ./sight { Signal }
import ./wiring { Delay, Motor, Route, Strength, Wire, Wiring }

pub fn wire(signal: Signal, motor: Motor, strength: Strength, delay: Delay = 5) -> Wire {
  Wire { route: Route { signal, motor }, strength, delay }
}

// Wires that there's no room for are left out.
pub fn wired(wires: [Wire]) -> Wiring {
  var wiring = Wiring()
  for added in wires { _ = wiring.connect(added) }
  wiring
}

// One of the wirings that tag all six gazelles.
pub fn champion() -> Wiring {
  wired([
    wire(:bearing, :steering, 120, delay: 3),
    wire(:drift, :steering, 140),
    wire(:drift, :tail, 150),
    wire(:size, :speed, 50, delay: 2),
  ])
}
