// The shelf, from which a wiring that was set aside can be put back.
import ../bench
import ../rules/blueprint
import ../saves
import ./parts { Parts }

pub view Spares() {
  if saves.spares.is_empty() { return }

  <section id="shelf" class="plate padded" tabindex="-1">
    <h2>"Set aside"</h2>
    <p class="muted">
      "These were replaced before they'd been run. Run one, and it's logged instead."
    </p>
    for index, wiring in saves.spares key index {
      <div class="spare">
        <Parts wiring={wiring}/>
        <button
          class="small"
          aria-label="Refit spare {index + 1}"
          disabled={blueprint.write(wiring) == blueprint.write(bench.wiring)}
          on.click={bench.swap_in(wiring, "The cheetah has the wires that were set aside.")}
        >
          "Refit"
        </button>
      </div>
    }
  </section>
}
