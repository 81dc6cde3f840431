// What's passing through the board at the replay's tick.
import ../bench
import ../paint/colors { color_of }
import ../replay
import ../rules/sight { fraction }
import ../rules/wiring { Wire }
import ../words/labels { signed_percent }
import ./board_layout { Curve, Terminal }

// A stronger wire is thicker, and a reversed one is dashed.
pub view Cable(wire: Wire) {
  curve = Curve.of_route(wire.route)

  <g
    class="cable"
    role="presentation"
    class.selected={bench.selected == wire}
    style.color={color_of(wire.route.signal)}
    on.click={bench.select(wire.route)}
  >
    <path class="sleeve" d={curve.path()}/>
    <path
      class.reversed={wire.strength < 0}
      d={curve.path()}
      stroke="currentColor"
      stroke-width={1.2 + F64(wire.strength.abs()) / 80.0}
    />
    // There's a bead for each tick of the delay, which swells with what it's carrying.
    for age in 1..=wire.delay {
      level = fraction(wire.carried(replay.reel.seen_by(replay.tick), age))
      place = curve.point(F64(age) / F64(wire.delay + 1))
      radius = 1.8 + 6.0 * min(level.abs(), 1.0).sqrt()
      <circle class="bead" class.negative={level < 0.0} cx={place.x} cy={place.y} r={radius}/>
    }
  </g>
}

// A terminal's level, or what it's for while the cheetah is at its mark.
pub view Reading(terminal: Terminal) {
  live percent = (fraction(level_at(terminal)) * 100.0).round().to_int_clamped()

  if not replay.is_released {
    <small class="reading">{purpose_of(terminal)}</small>
  } else if terminal is :eye(_) and replay.reel.at(replay.tick).sighting is none {
    <small class="reading">"out of view"</small>
  } else {
    <small class="reading number">{reading_of(terminal, @percent)}</small>
    <span class="meter" style.scale="{@percent}% 100%"></span>
  }
}

fn level_at(terminal: Terminal) -> Int {
  seen = replay.reel.seen_by(replay.tick)
  match terminal {
    :eye(signal) => seen[seen.size - 1].level(signal)
    :motor(motor) => replay.reel.orders_at(replay.tick).level(motor)
  }
}

fn reading_of(terminal: Terminal, percent: Int) -> Text {
  has_sides = terminal is :eye(:bearing) | :eye(:drift) | :motor(:steering) | :motor(:tail)
  if percent == 0 or not has_sides { return signed_percent(percent) }
  if percent > 0 { "{percent}% right" } else { "{-percent}% left" }
}

table purpose_of(terminal: Terminal) -> Str {
  :eye(:bearing)    => "where she is"
  :eye(:drift)      => "sliding aside"
  :eye(:size)       => "how big she is"
  :eye(:looming)    => "getting bigger"
  :eye(:off_center) => "how far aside"
  :motor(:steering) => "a slow turn"
  :motor(:tail)     => "a quick flick"
  :motor(:speed)    => "sprint or brake"
}
