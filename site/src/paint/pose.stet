// Where an animal is drawn. The replay's clock falls between ticks, so that slow motion is smooth.
import ../rules/reel { Reel }
import ../rules/runner { Runner }
import ../rules/vector { Vector }

pub data Pose { position: Vector, heading: F64, speed: F64, turn_rate: F64, meters_run: F64 }

// `gazelles` are in the order of a frame's members.
pub data Poses { cheetah: Pose, tail: F64, gazelles: List<Pose> }

pub fn tick_of(clock: F64) -> Int { clock.floor().to_int_clamped() }

pub fn poses_at(reel: Reel, clock: F64) -> Poses {
  (before, after) = (reel.at(tick_of(clock)), reel.at(tick_of(clock + 1.0)))
  share = clock - clock.floor()
  Poses {
    cheetah: pose_between(before.cheetah, after.cheetah, share),
    tail: mix(before.tail, after.tail, share),
    gazelles: List.filled_by(
      before.members.size,
      at => pose_between(before.members[at].body, after.members[at].body, share),
    ),
  }
}

fn pose_between(before: Runner, after: Runner, share: F64) -> Pose {
  Pose {
    position: before.position + (after.position - before.position) * share,
    heading: mix(before.heading, after.heading, share),
    speed: mix(before.speed, after.speed, share),
    turn_rate: mix(before.turn_rate, after.turn_rate, share),
    meters_run: mix(before.meters_run, after.meters_run, share),
  }
}

pub fn mix(from: F64, to: F64, share: F64) -> F64 { from + (to - from) * share }
