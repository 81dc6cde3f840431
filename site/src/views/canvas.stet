import browser
import ../paint/sheet { Sheet }

// A canvas that asks to be painted whenever `shows` or its own size changes, and otherwise rests.
pub view Canvas<T: Equal + Owned + Copy>(shows: T, on.paint: Sheet, ...canvas) {
  var mounted: HTMLCanvasElement? = none
  var resizes = 0

  fn watch(element: HTMLCanvasElement) {
    @mounted = element
    ResizeObserver(_ => @resizes += 1).observe(element)
  }

  task repaint {
    restart on shows, @resizes

    element = @mounted else return
    if Sheet.of(element) is some(sheet) { on.paint(sheet) }
  }

  <canvas on.mount={watch(element)} ...></canvas>
}
