// The switch that has the cheetah come round when it has nobody to watch.
import ../bench

pub view SearchSwitch() {
  <div class="search-switch">
    <label>
      <input
        type="checkbox"
        role="switch"
        aria-describedby="search-reading"
        checked={bench.wiring.searches}
        on.change={bench.set_search(checked)}
      />
      "Search"
    </label>
    <small id="search-reading">"Come round when she's out of view"</small>
  </div>
}
