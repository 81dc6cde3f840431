// A tab for each gazelle and one for the herd, each with its chase in miniature.
import icons { Icon }
import widgets/tabs
import ../paint/colors { coat_of }
import ../paint/profile { paint_portrait }
import ../paint/scene { paint_map }
import ../paint/sheet { Sheet }
import ../replay
import ../rules/reel { Quarry, Reel, quarries }
import ../words/labels { herd_result_text, name_of, result_text, style_of }
import ./canvas { Canvas }

pub view Heats() {
  <tabs.Tabs
    id="heats"
    class="heats"
    aria-label="Gazelles"
    items={quarries}
    selected={replay.quarry}
    on.select={replay.watch(value)}
  >
    view label(quarry) { <TabFace quarry={quarry}/> }
  </tabs.Tabs>
}

view TabFace(quarry: Quarry) {
  live reel = Reel(replay.shown, quarry)
  live tick = min(replay.revealed, @reel.last_tick())
  live ending = @reel.ending_by(@tick)

  fn paint(sheet: Sheet) {
    if replay.is_released { paint_map(sheet, @reel, @tick) } else { paint_portrait(sheet, quarry) }
  }

  <Canvas class="map" aria-hidden="true" shows={(replay.edition, @tick)} on.paint={paint(value)}/>
  <b style.color={if quarry is :heat(gazelle) { coat_of(gazelle) } else { none }}>
    {name_of(quarry)}
  </b>
  <small
    id={if quarry == :herd { "herd-result" } else { none }}
    class.result={quarry != :herd}
    class.tagged={@ending == :tagged}
  >
    if @ending is not none {
      {result_of(quarry)}
    } else if replay.is_released {
      "Running…"
    } else {
      {style_of(quarry)}
    }
  </small>
  if @ending == :tagged { <span class="rosette"><Icon name={icons.check}/></span> }
}

fn result_of(quarry: Quarry) -> Text {
  match quarry {
    :heat(gazelle) => result_text(replay.shown.heat_of(gazelle))
    :herd => herd_result_text(replay.herd_score)
  }
}
