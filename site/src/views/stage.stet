// The big picture of the heat that's being watched.
import ../paint/colors { coat_of }
import ../paint/scene { paint_scene }
import ../paint/sheet { Sheet }
import ../replay
import ../rules/reel { Reel }
import ../words/labels { habit_of }
import ./canvas { Canvas }
import ./instruments { Instruments }

live previous = Reel(replay.previous, :heat(replay.watched))

fn paint(sheet: Sheet) {
  paint_scene(sheet, replay.reel, @previous, replay.clock, replay.shows_whole_chase)
}

pub view Stage() {
  <p class="caption">
    <b style.color={coat_of(replay.watched)}>{replay.watched.label}</b>
    " {habit_of(replay.watched)}"
  </p>
  <div class="stage">
    <Canvas
      id="field"
      role="img"
      aria-label="The cheetah and {replay.watched.label}, from above"
      shows={(replay.edition, replay.watched, replay.clock, replay.shows_whole_chase)}
      on.paint={paint(value)}
    />
    <Instruments/>
  </div>
}
