// The wiring board. A wire is made by dragging between two terminals, or by pressing each in turn.
import ../bench
import ../paint/colors { color_of }
import ../rules/vector { Vector }
import ./activity { Cable, Reading }
import ./board_layout { Curve, Terminal, route_between, terminal_at, terminals }

// A press that moves less than this far is a click.
const drag_threshold = 8.0

// `tip` is none until the press has become a drag.
data Press { pointer: Int, terminal: Terminal, start: Vector, tip: Vector? = none }

var press: Press? = none

// A terminal that was clicked, and is waiting for the other end of its wire.
var waiting: Terminal? = none

// A browser follows a drag with a click on the terminal where it began.
var was_dragged = false

fn click(terminal: Terminal, event: PointerEvent) {
  if @was_dragged and event.click_count > 0 { return }
  first = @waiting.take()
  if first == terminal { return }
  if first is some(other) and route_between(other, terminal) is some(route) {
    bench.join(route)
  } else {
    @waiting = terminal
  }
}

fn begin_press(terminal: Terminal, event: PointerEvent) {
  if event.button != 0 { return }
  @was_dragged = false
  @press = Press {
    pointer: event.id,
    terminal,
    start: Vector { x: event.client_x, y: event.client_y },
  }
}

fn drag(event: PointerEvent) {
  held = @press else return
  if held.pointer != event.id { return }
  moved = Vector { x: event.client_x, y: event.client_y } - held.start
  if held.tip is none and moved.length() < drag_threshold { return }
  @press = Press {
    ..held,
    tip: Vector { x: event.x, y: event.y } * (board_layout.width / event.width),
  }

  @waiting = none
  @was_dragged = true
}

fn drop(event: PointerEvent) {
  if @press?.pointer != event.id { return }
  held = @press.take() else return
  target = terminal_at(held.tip else return) else return
  if route_between(held.terminal, target) is some(route) { bench.join(route) }
}

fn let_go() {
  @press = none
  @waiting = none
}

// The terminal that a wire is being run from, by either gesture.
live source = if @press?.tip is none { @waiting } else { @press?.terminal }

live prompt = match @source {
  some(:eye(signal)) => "Join {signal.label} to a motor"
  some(:motor(motor)) => "Join a signal to {motor.label}"
  none => "Drag or click to add a wire"
}

pub view Board() {
  <header>
    <h2>"Eyes"</h2>
    <p id="prompt" aria-live="polite">{@prompt}</p>
    <h2>"Motors"</h2>
  </header>
  <div
    id="board"
    style.aspect-ratio="{board_layout.width} / {board_layout.height}"
    on.pointermove={drag(event)}
    on.pointerup={drop(event)}
    on.pointercancel={let_go()}
    on.keydown.escape={let_go()}
  >
    for index, terminal in terminals key index { <TerminalButton terminal={terminal}/> }
    <svg viewBox="0 0 {board_layout.width} {board_layout.height}" aria-hidden="true">
      for wire in bench.wiring.wires { <Cable wire={wire}/> }
      if @press is some(held) and held.tip is some(tip) {
        <path class="loose" d={Curve { from: held.terminal.socket(), to: tip }.path()}/>
      }
      for index, terminal in terminals key index {
        <circle class="socket" cx={terminal.socket().x} cy={terminal.socket().y} r="6"/>
      }
    </svg>
  </div>
}

view TerminalButton(terminal: Terminal) {
  <button
    class="plain terminal"
    class.motor={terminal is :motor(_)}
    class.inviting={@source is some(other) and route_between(other, terminal) is not none}
    style.top="{terminal.socket().y / board_layout.height * 100.0}%"
    style.width="{board_layout.terminal_width / board_layout.width * 100.0}%"
    aria-label={terminal.label()}
    aria-pressed={@source == terminal}
    on.pointerdown={begin_press(terminal, event)}
    on.pointermove={}
    on.click={click(terminal, event)}
  >
    <b style.color={if terminal is :eye(signal) { color_of(signal) } else { "inherit" }}>
      {terminal.label()}
    </b>
    <Reading terminal={terminal}/>
  </button>
}
