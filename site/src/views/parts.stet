import ../paint/colors { color_of }
import ../rules/ticks { time_text }
import ../rules/wiring { Wiring }
import ../words/labels { signed_percent }

// A wiring that isn't on the board, wire by wire, under its switches.
pub view Parts(wiring: Wiring) {
  <div>
    <small class="focus">
      {wiring.focus.label}
      if wiring.searches { ", Search on" }
    </small>
    <div class="parts">
      if wiring.wires.is_empty() { "None" }
      for wire in wiring.wires {
        <small>
          <span style.color={color_of(wire.route.signal)}>{wire.route.label()}</span>
          " {signed_percent(wire.strength)}, {time_text(wire.delay)}"
        </small>
      }
    </div>
  </div>
}
