// A chase along a line of time, with a lane for each motor and one for the grip. The herd has one
// more at the top, for who was watched.
import browser
import ../rules/frame { Frame }
import ../rules/reel { Reel }
import ../rules/sight { fraction }
import ../rules/vector { Vector }
import ../rules/wiring { Motor }
import ../words/spells { spells_of }
import ./colors { alarm, coat_of, color_of, cream, ink }
import ./sheet { Sheet, at }

// `step` is a tick's width in pixels.
type Lane { top: F64, height: F64, step: F64 }

// Paints the ticks up to `revealed`.
pub fn paint_timeline(sheet: Sheet, reel: Reel, revealed: Int) {
  step = sheet.width / F64(max(reel.last_tick(), 1))
  first_motor_lane = if reel.quarry == :herd { 1 } else { 0 }
  grip_lane = first_motor_lane + Motor.all.size
  height = sheet.height / F64(grip_lane + 1)
  frames = reel.frames_by(revealed)
  for tick, frame in frames {
    // On whole pixels, the bars meet without a seam.
    left = ((F64(tick) - 0.5) * step).floor()
    if frame.sighting is none {
      sheet.box(at(left, 0.0), at(step + 1.0, sheet.height), "#2c3550")
    }

    push = frame.cheetah.push
    bar = push.load() * (height - 4.0)
    color = if push.is_skidding { alarm } else { "#5f8f7c" }
    sheet.box(at(left, sheet.height - bar), at(step + 1.0, bar), color)
  }

  if reel.quarry == :herd { paint_band(sheet, Lane { top: 0.0, height, step }, frames) }
  for motor in Motor.all {
    top = F64(first_motor_lane + Int(motor)) * height
    paint_motor(sheet, Lane { top, height, step }, reel, motor, frames.size)
  }
}

// Each spell is in its gazelle's color, and has her name if there's room.
fn paint_band(sheet: Sheet, lane: Lane, frames: [Frame]) {
  sheet.pen.font = "600 11px system-ui, sans-serif"
  sheet.pen.text_baseline = :middle
  for spell in spells_of(frames) {
    left = max(0.0, (F64(spell.from) - 0.5) * lane.step)
    width = (F64(spell.until) - 0.5) * lane.step - left
    sheet.box(at(left, 3.0), at(max(width, 1.0), lane.height - 6.0), coat_of(spell.gazelle))
    if sheet.pen.measure_text(spell.gazelle.label).width + 6.0 > width { continue }
    sheet.pen.fill_style = ink
    sheet.pen.fill_text(spell.gazelle.label, left + 4.0, lane.height / 2.0)
  }
}

// Each wire is a line in its signal's color, over the shaded total that the motor gets. Where
// a search has the motor, that total has a cream edge.
fn paint_motor(sheet: Sheet, lane: Lane, reel: Reel, motor: Motor, ticks: Size) {
  wiring = reel.cheetah.wiring
  sheet.box(at(0.0, lane.top + lane.height), at(sheet.width, 1.0), "#33524d")
  total = List.filled_by(ticks, tick => lane.point(tick, reel.orders_at(tick).level(motor)))
  sheet.polygon(total + [lane.point(ticks - 1, 0)], "rgb(255 243 214 / 0.3)")
  for wire in wiring.wires.filter(it => it.route.motor == motor) {
    points = List.filled_by(ticks, tick => lane.point(tick, wire.output(reel.seen_by(tick))))
    sheet.line(points, 1.5, color_of(wire.route.signal))
  }

  if motor == :tail { return }
  for tick, point in total {
    if reel.search_at(tick) is none { continue }
    sheet.box(
      at((point.x - lane.step / 2.0).floor(), point.y - 1.0),
      at(lane.step + 1.0, 2.0),
      cream,
    )
  }
}

fn Lane.point(self, tick: Int, level: Int) -> Vector {
  rise = fraction(level).clamp(-1.0, 1.0) * (@height / 2.0 - 1.5)
  at(F64(tick) * @step, @top + @height / 2.0 - rise)
}
