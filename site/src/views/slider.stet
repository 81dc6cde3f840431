// A slider that a finger can scroll the page from. A browser moves a slider to a finger as soon as
// it lands, so that move is held back until the finger lifts, or is plainly going sideways.

// In pixels. A browser has decided whether to scroll before a finger has moved this far.
const drag_threshold = 20.0

data Landing { pointer: Int, x: F64, y: F64 }

pub view Slider(position: Int, on.slide: Int, ...input) {
  // A finger that may yet scroll, and where the browser has moved the slider for it.
  var landing: Landing? = none
  var held: Int? = none

  // On an exact diagonal, Chromium scrolls the page and goes on moving the slider too.
  var is_scrolling = false

  fn land(event: PointerEvent) {
    @held = none
    @is_scrolling = false
    @landing = if event.touch or event.pen {
      Landing { pointer: event.id, x: event.client_x, y: event.client_y }
    } else {
      none
    }
  }

  fn follow(event: PointerEvent) {
    start = @landing else return
    (across, down) = ((event.client_x - start.x).abs(), (event.client_y - start.y).abs())
    if event.id == start.pointer and across > max(down, drag_threshold) { let_through() }
  }

  fn let_through() {
    @landing = none
    if @held.take() is some(to) { on.slide(to) }
  }

  fn give_way() {
    @is_scrolling = @landing.take() is not none
    @held = none
  }

  <input
    type="range"
    value={position}
    on.input={
      if @landing is not none { @held = value } else if not @is_scrolling { on.slide(value) }
    }
    on.pointerdown={land(event)}
    on.pointermove={follow(event)}
    on.pointerup={let_through()}
    on.pointercancel={give_way()}
    on.touchend={@is_scrolling = false}
    on.touchcancel={@is_scrolling = false}
    on.keydown={@is_scrolling = false}
    ...
  />
}
