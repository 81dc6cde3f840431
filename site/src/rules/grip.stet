// Turning and acceleration share one limit of grip.

// A surface's grip is the hardest push that it can give, in meters a second squared.
pub table Surface | grip: F64 {
  grass           | 14.0
  dust            | 6.0
}

claim Surface.grass.grip == 14.0 and Surface.dust.grip == 6.0

// What legs may ask of the ground in one direction. It's far more than any surface gives.
pub type Effort = F64 where -100.0 <= it <= 100.0

// The ground's push on a runner: `forward` changes its speed, and `sideways` turns it. Only this
// file can make one.
pub type Push {
  pub readonly surface: Surface,
  pub readonly forward: F64,
  pub readonly sideways: F64,
  pub readonly is_skidding: Bool,
}
  // The two together stay within the surface's grip, apart from rounding.
  claim @forward * @forward + @sideways * @sideways <= @surface.grip * @surface.grip + 1e-9

// Gives the legs all that they ask for if the surface can. Otherwise they skid, and both efforts
// are cut by the same fraction.
pub fn share_grip(surface: Surface, forward: Effort, sideways: Effort) -> Push {
  claim result.surface == surface
  claim result.is_skidding == ((forward * forward + sideways * sideways).sqrt() > surface.grip)
  claim if not result.is_skidding { result.forward == forward and result.sideways == sideways }

  // A skid still uses all the grip that there is, in the direction that was asked for.
  spec used = result.forward * result.forward + result.sideways * result.sideways
  claim if result.is_skidding { used >= surface.grip * surface.grip - 1e-9 }
  claim (result.forward * sideways - result.sideways * forward).abs() <= 1e-9
  claim is_not_reversed(forward, result.forward) and is_not_reversed(sideways, result.sideways)

  asked = (forward * forward + sideways * sideways).sqrt()
  if asked <= surface.grip {
    return Push { surface, forward, sideways, is_skidding: false }
  }

  Push {
    surface,
    forward: forward / asked * surface.grip,
    sideways: sideways / asked * surface.grip,
    is_skidding: true,
  }
}

pub spec fn is_not_reversed(wanted: F64, given: F64) -> Bool {
  not (wanted >= 0.0 and given < 0.0) and not (wanted <= 0.0 and given > 0.0)
}

// How much of the grip is in use, from 0 to 1.
pub fn Push.load(self) -> F64 { @forward.hypot(@sideways) / @surface.grip }
