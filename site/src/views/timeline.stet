// The wires' activity over the whole chase. It's also the replay's slider.
import ../paint/timeline { paint_timeline }
import ../replay
import ../rules/ticks { time_text }
import ../rules/wiring { Motor }
import ./canvas { Canvas }
import ./slider { Slider }

pub view Timeline() {
  live subject = if replay.quarry == :herd { "Who was watched, what" } else { "What" }

  <div class="timeline">
    <div class="lanes" aria-hidden="true">
      if replay.quarry == :herd { <span>"Watching"</span> }
      for motor in Motor.all { <span>{motor.label}</span> }
      <span>"Grip used"</span>
    </div>
    <div class="chart">
      <Canvas
        id="timeline"
        role="img"
        aria-label="{@subject} each motor was told, and the grip used, over time"
        shows={(replay.edition, replay.quarry, replay.revealed)}
        on.paint={if replay.is_released { paint_timeline(value, replay.reel, replay.revealed) }}
      />
      if replay.is_released {
        <span
          class="playhead"
          style.left="{100.0 * F64(replay.tick) / F64(replay.reel.last_tick())}%"
        ></span>
      } else {
        <p>"Release the cheetah, and its wires are charted here. Drag across them to replay."</p>
      }
      <Slider
        class="slider"
        aria-label="Replay time"
        aria-valuetext={time_text(replay.tick)}
        min="0"
        max={replay.reel.last_tick()}
        disabled={not replay.is_released}
        position={replay.tick}
        on.slide={replay.seek(value)}
      />
    </div>
  </div>
}
