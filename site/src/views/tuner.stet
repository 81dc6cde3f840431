// The list of wires, and the sliders of the one that's selected.
import icons { Icon }
import ../bench
import ../paint/colors { color_of }
import ../rules/ticks { time_text }
import ../rules/wiring { Wire, max_delay, max_strength, max_wires, min_delay, strength_step }
import ../words/labels { effect_of, signed_percent }
import ./slider { Slider }

pub view Tuner() {
  <div class="wires" role="group" aria-label="Wires" tabindex="-1">
    for wire in bench.wiring.wires {
      <button
        class="small"
        style.color={color_of(wire.route.signal)}
        aria-pressed={bench.selected == wire}
        on.click={bench.select(wire.route)}
      >
        {wire.route.label()}
      </button>
    }
    <small id="wire-count">"{bench.wiring.wires.size} of {max_wires} wires"</small>
  </div>
  <div class="tuner" tabindex="-1">
    if bench.selected is some(wire) {
      <Sliders wire={wire}/>
    } else {
      <p id="effect">
        "With no wires, the cheetah runs straight ahead"
        if bench.wiring.searches { ", except when it's searching." } else { "." }
      </p>
    }
  </div>
}

view Sliders(wire: Wire) {
  <div class="effect">
    <p id="effect">{effect_of(wire)}</p>
    // The next wire takes this one's place, so a double click mustn't cut both.
    <button
      class="ghost small"
      aria-label="Cut {wire.route.label()}"
      on.click={if event.click_count <= 1 { bench.cut(wire.route) }}
    >
      <Icon name={icons.scissors}/>"Cut"
    </button>
  </div>
  <label>
    "Strength"
    <Slider
      class="slider"
      aria-label="Strength"
      aria-valuetext={signed_percent(wire.strength)}
      min={-max_strength}
      max={max_strength}
      step={strength_step}
      position={wire.strength}
      on.slide={bench.solder(Wire { ..wire, strength: value })}
    />
    <span class="number">{signed_percent(wire.strength)}</span>
  </label>
  <label>
    "Delay"
    <Slider
      class="slider"
      aria-label="Delay"
      aria-valuetext={time_text(wire.delay)}
      min={min_delay}
      max={max_delay}
      position={wire.delay}
      on.slide={bench.solder(Wire { ..wire, delay: value })}
    />
    <span class="number">{time_text(wire.delay)}</span>
  </label>
}
