// The switch that has the cheetah come round when it has nobody to watch.
import ../bench
import ../replay

pub view SearchSwitch() {
  live side = replay.reel.search_at(replay.tick)

  <div class="search-switch">
    <label>
      <input
        type="checkbox"
        role="switch"
        aria-describedby="search-reading"
        checked={bench.wiring.searches}
        on.change={bench.set_search(checked)}
      />
      "Search"
    </label>
    <small id="search-reading" class.searching={@side is not none}>
      if @side is some(side) {
        "Searching to the {side.name}"
      } else {
        "Come round and look for her"
      }
    </small>
  </div>
}
