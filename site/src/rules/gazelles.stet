// The six clockwork gazelles, and the ground that each is chased over.
import ./grip { Surface }
import ./runner { Runner }
import ./vector { Vector }

// A pace is in meters a second.
pub table Gazelle | label: Str | pace: F64 {
  dash            | "Dash"     | 8.5
  ziggy           | "Ziggy"    | 7.5
  hook            | "Hook"     | 7.5
  whirl           | "Whirl"    | 8.5
  dusty           | "Dusty"    | 9.5
  fibber          | "Fibber"   | 9.5
}

// The cheetah starts at the origin, facing along x.
pub table start_of(gazelle: Gazelle) -> Runner {
  :dash   => Runner(Vector { x: 10.0, y: 2.0 }, 0.25)
  :ziggy  => Runner(Vector { x: 10.0, y: 1.0 }, 0.1)
  :hook   => Runner(Vector { x: 10.0, y: -2.0 }, -0.1)
  :whirl  => Runner(Vector { x: 10.0, y: 2.0 }, 0.1)
  :dusty  => Runner(Vector { x: 10.0, y: -2.0 }, 0.25)
  :fibber => Runner(Vector { x: 10.0, y: -1.0 }, -0.15)
}

// A round patch of dust.
pub data Patch { center: Vector, radius: F64 }

fn patch(x: F64, y: F64, radius: F64) -> Patch { Patch { center: Vector { x, y }, radius } }

pub table dust_of(gazelle: Gazelle) -> List<Patch> {
  :dash   => [patch(15.0, -4.5, 3.5), patch(19.5, -3.5, 2.5), patch(34.0, 15.0, 4.5)]
  :ziggy  => [patch(13.0, 7.5, 3.5), patch(48.0, -6.0, 6.0)]
  :hook   => [patch(16.0, 4.0, 3.5), patch(42.0, -4.0, 5.0), patch(46.0, 1.0, 4.0)]
  :whirl  => [patch(14.0, -4.0, 3.0), patch(44.0, 8.0, 5.0)]
  :dusty  => [patch(33.0, 4.0, 7.0), patch(40.0, 8.0, 5.0), patch(8.0, 6.0, 2.5)]
  :fibber => [patch(17.0, 4.0, 4.0), patch(28.0, -11.0, 3.5), patch(68.0, -6.0, 6.0)]
}

// In the herd they're strung out ahead of the cheetah, and all face the same way as it does.
pub table herd_mark_of(gazelle: Gazelle) -> Runner {
  :dash   => Runner(Vector { x: 22.0, y: 7.0 }, 0.0)
  :ziggy  => Runner(Vector { x: 16.0, y: 0.0 }, 0.0)
  :hook   => Runner(Vector { x: 38.0, y: -5.0 }, 0.0)
  :whirl  => Runner(Vector { x: 33.0, y: -6.0 }, 0.0)
  :dusty  => Runner(Vector { x: 27.0, y: 5.0 }, 0.0)
  :fibber => Runner(Vector { x: 10.0, y: -1.0 }, 0.0)
}

// The patches go on for as far as the herd can run.
pub const herd_dust: List<Patch> = [
  patch(24.0, -9.0, 4.0), patch(46.0, 8.0, 6.0), patch(52.0, 12.0, 4.0), patch(74.0, -5.0, 6.0),
  patch(80.0, -10.0, 4.0), patch(104.0, 9.0, 6.0), patch(128.0, -4.0, 5.0), patch(134.0, -9.0, 4.0),
  patch(160.0, 7.0, 7.0), patch(190.0, -7.0, 6.0), patch(220.0, 5.0, 6.0), patch(250.0, -6.0, 5.0),
]

pub fn surface_at(dust: [Patch], place: Vector) -> Surface {
  claim (result == :dust) == any it in dust { (place - it.center).length() < it.radius }

  if dust.any(it => (place - it.center).length() < it.radius) { :dust } else { :grass }
}
