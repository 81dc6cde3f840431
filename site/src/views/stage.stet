// The big picture of the chase that's being watched.
import icons { Icon }
import ../paint/colors { coat_of }
import ../paint/scene { paint_scene }
import ../paint/sheet { Sheet }
import ../replay
import ../rules/reel { Reel }
import ../words/labels { habit_of, name_of }
import ./canvas { Canvas }
import ./instruments { Instruments }

live previous = Reel(replay.previous, replay.quarry)

fn paint(sheet: Sheet) {
  paint_scene(sheet, replay.reel, @previous, replay.clock, replay.shows_whole_chase)
}

pub view Stage() {
  live subject = if replay.quarry == :herd { "the herd" } else { name_of(replay.quarry) }

  if replay.quarry is :heat(gazelle) {
    <p class="caption">
      <b style.color={coat_of(gazelle)}>{gazelle.label}</b>
      " {habit_of(gazelle)}"
    </p>
  } else {
    <Roll/>
  }
  <div class="stage">
    <Canvas
      id="field"
      role="img"
      aria-label="The cheetah and {@subject}, from above"
      shows={(replay.edition, replay.quarry, replay.clock, replay.shows_whole_chase)}
      on.paint={paint(value)}
    />
    <Instruments/>
  </div>
}

// Who's watched and who's tagged, at the replay's tick.
view Roll() {
  live frame = replay.reel.at(replay.tick)

  <ul id="roll" class="caption" aria-label="The herd">
    for member in @frame.members key member.gazelle {
      <li
        style.color={coat_of(member.gazelle)}
        class.watched={@frame.watched == member.gazelle}
        class.tagged={member.tagged_at is not none}
      >
        <b>{member.gazelle.label}</b>
        if member.tagged_at is not none {
          <Icon name={icons.check}/><span class="sr-only">" tagged"</span>
        } else if @frame.watched == member.gazelle {
          <Icon name={icons.eye}/><span class="sr-only">" watched"</span>
        }
      </li>
    }
  </ul>
}
