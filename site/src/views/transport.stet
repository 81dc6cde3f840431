// The replay's controls.
import icons { Icon }
import ../replay { Rate }
import ../rules/ticks { time_text }

pub view Transport() {
  <div class="transport">
    <button
      class="icon"
      aria-label={if replay.is_playing { "Pause" } else { "Play" }}
      disabled={not replay.is_released}
      on.click={replay.play_or_pause()}
    >
      <Icon name={if replay.is_playing { icons.pause } else { icons.play }}/>
    </button>
    <button
      class="icon"
      aria-label="Skip to the end"
      disabled={not replay.is_released}
      on.click={replay.skip_to_end()}
    >
      <Icon name={icons.skip_forward}/>
    </button>
    <span id="time" class="number">{time_text(replay.tick)}</span>
    <p class="legend">
      if replay.previous.last_tick() > 0 { <span class="previous">"Previous track"</span> }
      <span class="skidding">"Skidding"</span>
      <span class="unseen">"Out of view"</span>
    </p>
    <div class="segmented" role="group" aria-label="Replay speed">
      for rate in Rate.all {
        <button aria-pressed={replay.rate == rate} on.click={replay.set_rate(rate)}>
          {rate.label}
        </button>
      }
    </div>
    <button
      aria-label="Whole chase"
      aria-pressed={replay.shows_whole_chase}
      on.click={replay.switch_camera()}
    >
      <Icon name={icons.map}/><span class="wide-only">"Whole chase"</span>
    </button>
  </div>
}
