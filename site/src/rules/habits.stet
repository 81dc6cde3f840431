// What the captions promise of each gazelle, for any chase so far. None of this uses the helpers in
// dodges.stet, so that a slip there can't be here too.
part of dodges

// For how many seconds she has kept to her plan.
spec fn age(tick: Size, now: HeatFrame) -> F64 { F64(tick - now.plan.since) / 50.0 }

// The side that the cheetah isn't on.
spec fn open_side(now: HeatFrame) -> Side {
  from_cheetah = (now.gazelle.position - now.cheetah.position).angle()
  if turn_between(now.gazelle.heading, from_cheetah) > 0.0 { :right } else { :left }
}

spec fn arrives_within(now: HeatFrame, time: F64) -> Bool {
  now.gap() < max(2.0, now.closing_speed() * time)
}

spec fn turns_after_her(now: HeatFrame) -> Bool {
  match now.plan.side {
    :left => now.cheetah.push.sideways < -3.0
    :right => now.cheetah.push.sideways > 3.0
  }
}

// Whether the plan is a new one, which aims this far to one side of her heading.
spec fn begins(
  plan: Plan,
  tick: Size,
  now: HeatFrame,
  move: Move,
  side: Side,
  degrees: F64,
) -> Bool {
  (plan.move, plan.side, plan.since) == (move, side, tick)
    and identical(plan.aim, now.gazelle.heading + side.sign * degrees.to_radians())
}

pub proof fn dash_only_bolts(tick: Size, now: HeatFrame) {
  spec plan = choose_plan(:dash, tick, now)
  claim match now.plan.move {
    :flee if age(tick, now) > 1.5 and now.gap() < 6.0 =>
      begins(plan, tick, now, :bolt, plan.side, 0.0) and plan.pace > Gazelle.dash.pace
    :bolt if age(tick, now) > 0.8 => begins(plan, tick, now, :flee, plan.side, 0.0)
    else => identical(plan, now.plan)
  }
}

pub proof fn ziggy_cuts_back_when_followed(tick: Size, now: HeatFrame) {
  spec plan = choose_plan(:ziggy, tick, now)
  claim match now.plan.move {
    :flee if now.gap() < 6.6 => begins(plan, tick, now, :swerve, open_side(now), 60.0)
    :swerve if age(tick, now) > 0.6 and turns_after_her(now) =>
      begins(plan, tick, now, :swerve, plan.side, 120.0) and plan.side != now.plan.side
    :swerve if age(tick, now) > 1.5 => begins(plan, tick, now, :flee, plan.side, 0.0)
    else => identical(plan, now.plan)
  }
}

pub proof fn hook_times_a_square_turn(tick: Size, now: HeatFrame) {
  spec plan = choose_plan(:hook, tick, now)
  claim match now.plan.move {
    :flee if age(tick, now) > 0.4 and arrives_within(now, 1.8) =>
      begins(plan, tick, now, :swerve, open_side(now), 90.0)
    :swerve if age(tick, now) > 1.4 => begins(plan, tick, now, :flee, plan.side, 0.0)
    else => identical(plan, now.plan)
  }
}

pub proof fn whirl_slows_and_circles(tick: Size, now: HeatFrame) {
  spec plan = choose_plan(:whirl, tick, now)
  claim match now.plan.move {
    :flee if age(tick, now) > 0.4 and arrives_within(now, 2.4) =>
      begins(plan, tick, now, :circle, open_side(now), 60.0) and plan.pace < Gazelle.whirl.pace
    :circle if age(tick, now) > 2.8 => begins(plan, tick, now, :flee, plan.side, 0.0)
    :circle => identical(plan, Plan { ..now.plan, aim: now.gazelle.heading + now.plan.side.sign })
    else => identical(plan, now.plan)
  }
}

pub proof fn dusty_waits_for_dust_or_danger(tick: Size, now: HeatFrame) {
  spec plan = choose_plan(:dusty, tick, now)
  spec near = if now.cheetah.push.surface == :dust { 6.0 } else { 2.0 }
  claim match now.plan.move {
    :flee if now.gap() < near => begins(plan, tick, now, :swerve, open_side(now), 140.0)
    :swerve if age(tick, now) > 2.0 => begins(plan, tick, now, :flee, plan.side, 0.0)
    else => identical(plan, now.plan)
  }
}

pub proof fn fibber_reverses_a_believed_feint(tick: Size, now: HeatFrame) {
  spec plan = choose_plan(:fibber, tick, now)
  claim match now.plan.move {
    :flee if age(tick, now) > 0.4 and arrives_within(now, 2.0) =>
      begins(plan, tick, now, :feint, open_side(now), 35.0)
    :feint if age(tick, now) > 0.2 and turns_after_her(now) =>
      begins(plan, tick, now, :swerve, plan.side, 70.0) and plan.side != now.plan.side
    :feint if age(tick, now) > 0.4 => begins(plan, tick, now, :swerve, now.plan.side, 70.0)
    :swerve if age(tick, now) > 0.6 => begins(plan, tick, now, :flee, plan.side, 0.0)
    else => identical(plan, now.plan)
  }
}
