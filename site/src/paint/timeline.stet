// A chase along a line of time, with a lane for each motor and one for the grip.
import browser
import ../rules/reel { Reel }
import ../rules/sight { fraction }
import ../rules/vector { Vector }
import ../rules/wiring { Motor }
import ./colors { alarm, color_of, cream }
import ./sheet { Sheet, at }

const lane_count = 4.0

// `step` is a tick's width in pixels.
type Lane { top: F64, height: F64, step: F64 }

// Paints the ticks up to `revealed`.
pub fn paint_timeline(sheet: Sheet, reel: Reel, revealed: Int) {
  step = sheet.width / F64(max(reel.last_tick(), 1))
  height = sheet.height / lane_count
  frames = reel.until(revealed)
  for tick, frame in frames {
    // On whole pixels, the bars meet without a seam.
    left = ((F64(tick) - 0.5) * step).floor()
    if frame.sighting is none {
      sheet.box(at(left, 0.0), at(step + 1.0, sheet.height), "#2c3550")
    }

    push = frame.cheetah.push
    bar = push.load() * (height - 4.0)
    color = if push.is_skidding { alarm } else { "#5f8f7c" }
    sheet.box(at(left, sheet.height - bar), at(step + 1.0, bar), color)
  }

  for motor in Motor.all {
    paint_motor(
      sheet,
      Lane { top: F64(Int(motor)) * height, height, step },
      reel,
      motor,
      frames.size,
    )
  }
}

// Each wire is a line in its signal's color, over the shaded total that the motor gets.
fn paint_motor(sheet: Sheet, lane: Lane, reel: Reel, motor: Motor, ticks: Size) {
  wiring = reel.cheetah.wiring
  sheet.box(at(0.0, lane.top + lane.height), at(sheet.width, 1.0), "#33524d")
  total =
    List.filled_by(ticks, tick => lane.point(tick, wiring.orders(reel.seen_by(tick)).level(motor)))
  sheet.polygon(total + [lane.point(ticks - 1, 0)], "rgb(255 243 214 / 0.3)")
  for wire in wiring.wires.filter(it => it.route.motor == motor) {
    points = List.filled_by(ticks, tick => lane.point(tick, wire.output(reel.seen_by(tick))))
    sheet.line(points, 1.5, color_of(wire.route.signal))
  }
}

fn Lane.point(self, tick: Int, level: Int) -> Vector {
  rise = fraction(level).clamp(-1.0, 1.0) * (@height / 2.0 - 1.5)
  at(F64(tick) * @step, @top + @height / 2.0 - rise)
}
