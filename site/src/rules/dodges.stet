// How each gazelle chooses her dodge. She goes by the frames of the chase so far. She has no dice,
// and can't see the cheetah's wires.
import ./heat_frame { HeatFrame }
import ./gazelles { Gazelle }
import ./plan { Move, Plan }
import ./side { Side }
import ./ticks { seconds }
import ./vector { turn_between }

part habits

// Any gazelle dodges when the cheetah is this many meters away, however slowly it crept up.
const too_close = 2.0

// A cheetah with this much sideways push is plainly turning.
const plain_turn = 3.0

// What a gazelle makes of the chase so far.
type Situation { gazelle: Gazelle, tick: Int, now: HeatFrame }

// Her plan for the tick after this one, in a heat or in the herd. Her last plan is in the frame, so
// the latest frame is all of the chase that she needs.
pub fn choose_plan(gazelle: Gazelle, tick: Size, now: HeatFrame) -> Plan {
  situation = Situation { gazelle, tick, now }
  change = match gazelle {
    :dash => situation.bolt()
    :ziggy => situation.zigzag()
    :hook => situation.hook()
    :whirl => situation.whirl()
    :dusty => situation.lure_onto_dust()
    :fibber => situation.feint()
  }

  change else situation.now.plan
}

// Dash never swerves. She sprints when it's near, and is slower once she has.
fn Situation.bolt(self) -> Plan? {
  match @now.plan.move {
    :flee if @held() > 1.5 and @now.gap() < 6.0 => @begin(:bolt, @away(), degrees: 0.0, pace: 12.5)
    :bolt if @held() > 0.8 => Plan { ..@run_on(), pace: 6.5 }
    else => none
  }
}

// Ziggy cuts back as soon as the cheetah has followed her last turn.
fn Situation.zigzag(self) -> Plan? {
  back = @now.plan.side.opposite()
  match @now.plan.move {
    :flee if @now.gap() < 6.6 => @begin(:swerve, @away(), degrees: 60.0, pace: 4.0)
    :swerve if @held() > 0.6 and @is_followed() => @begin(:swerve, back, degrees: 120.0, pace: 4.0)
    :swerve if @held() > 1.5 => @run_on()
    else => none
  }
}

// Hook times one square turn by how fast the cheetah is closing.
fn Situation.hook(self) -> Plan? {
  match @now.plan.move {
    :flee if @is_due_within(1.8) => @begin(:swerve, @away(), degrees: 90.0, pace: 4.5)
    :swerve if @held() > 1.4 => @run_on()
    else => none
  }
}

// Whirl slows down and circles, more tightly than a fast cheetah can.
fn Situation.whirl(self) -> Plan? {
  match @now.plan.move {
    :flee if @is_due_within(2.4) => @begin(:circle, @away(), degrees: 60.0, pace: 6.0)
    :circle if @held() > 2.8 => @run_on()
    :circle => Plan { ..@now.plan, aim: @now.gazelle.heading + @now.plan.side.sign }
    else => none
  }
}

// Dusty holds her turn until the cheetah's paws are on dust, unless it's about to tag her.
fn Situation.lure_onto_dust(self) -> Plan? {
  is_trapped = @now.cheetah.push.surface == :dust and @now.gap() < 6.0
  match @now.plan.move {
    :flee if is_trapped or @now.gap() < too_close =>
      @begin(:swerve, @away(), degrees: 140.0, pace: 9.5)
    :swerve if @held() > 2.0 => @run_on()
    else => none
  }
}

// Fibber starts one way. If the cheetah believes her she goes the other, and if not she means it.
fn Situation.feint(self) -> Plan? {
  side = @now.plan.side
  match @now.plan.move {
    :flee if @is_due_within(2.0) => @begin(:feint, @away(), degrees: 35.0, pace: 9.5)
    :feint if @held() > 0.2 and @is_followed() =>
      @begin(:swerve, side.opposite(), degrees: 70.0, pace: 10.0)
    :feint if @held() > 0.4 => @begin(:swerve, side, degrees: 70.0, pace: 10.0)
    :swerve if @held() > 0.6 => @run_on()
    else => none
  }
}

// For how many seconds she has kept to her plan.
fn Situation.held(self) -> F64 { seconds(@tick - @now.plan.since) }

// Whether she has found her feet since her last dodge, and the cheetah would reach her this soon.
fn Situation.is_due_within(self, warning: F64) -> Bool {
  @held() > 0.4 and @now.gap() < max(too_close, @now.closing_speed() * warning)
}

fn Situation.is_followed(self) -> Bool {
  @now.cheetah.push.sideways * @now.plan.side.sign > plain_turn
}

// The side that the cheetah isn't on.
fn Situation.away(self) -> Side {
  if turn_between(@now.gazelle.heading, @now.line().angle()) > 0.0 { :right } else { :left }
}

fn Situation.begin(self, move: Move, side: Side, degrees: F64, pace: F64) -> Plan {
  aim = @now.gazelle.heading + side.sign * degrees.to_radians()
  Plan { move, side, since: @tick, aim, pace }
}

fn Situation.run_on(self) -> Plan { @begin(:flee, @now.plan.side, 0.0, @gazelle.pace) }
