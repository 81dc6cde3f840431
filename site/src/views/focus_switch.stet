// The switch that chooses which gazelle of the herd the eyes go to.
import ../bench
import ../rules/focus { Focus }

pub view FocusSwitch() {
  <div class="focus-switch">
    <small aria-hidden="true">"In the herd, watch"</small>
    <div id="focus" class="segmented" role="group" aria-label="In the herd, watch">
      for focus in Focus.all {
        <button
          class="small"
          aria-pressed={bench.wiring.focus == focus}
          on.click={bench.set_focus(focus)}
        >
          {focus.label}
        </button>
      }
    </div>
  </div>
}
