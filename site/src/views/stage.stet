// The big picture of the heat that's being watched.
import ../paint/scene { paint_scene }
import ../replay
import ./canvas { Canvas }

pub view Stage() {
  <div class="stage">
    <Canvas
      id="field"
      role="img"
      aria-label="The cheetah and {replay.watched.label}, from above"
      shows={(replay.edition, replay.watched, replay.clock, replay.shows_whole_chase)}
      on.paint={paint_scene(value, replay.heat, replay.clock, replay.shows_whole_chase)}
    />
  </div>
}
