// A tab for each gazelle, with her heat in miniature.
import icons { Icon }
import widgets/tabs
import ../paint/colors { coat_of }
import ../paint/profile { paint_portrait }
import ../paint/scene { paint_map }
import ../paint/sheet { Sheet }
import ../replay
import ../rules/gazelles { Gazelle }
import ../rules/reel { Reel }
import ../words/labels { result_text, style_of }
import ./canvas { Canvas }

pub view Heats() {
  <tabs.Tabs
    id="heats"
    class="heats"
    aria-label="Gazelles"
    items={Gazelle.all}
    selected={replay.watched}
    on.select={replay.watch(value)}
  >
    view label(gazelle) { <Heat gazelle={gazelle}/> }
  </tabs.Tabs>
}

view Heat(gazelle: Gazelle) {
  live chase = replay.shown.chase_of(gazelle)
  live reel = Reel.of_heat(@chase)
  live tick = min(replay.revealed, @chase.last_tick())
  live ending = @chase.ending_by(@tick)

  fn paint(sheet: Sheet) {
    if replay.is_released { paint_map(sheet, @reel, @tick) } else { paint_portrait(sheet, gazelle) }
  }

  <Canvas class="map" aria-hidden="true" shows={(replay.edition, @tick)} on.paint={paint(value)}/>
  <b style.color={coat_of(gazelle)}>{gazelle.label}</b>
  <small class="result" class.tagged={@ending == :tagged}>
    if @ending is not none {
      {result_text(@chase)}
    } else if replay.is_released {
      "Running…"
    } else {
      {style_of(gazelle)}
    }
  </small>
  if @ending == :tagged { <span class="rosette"><Icon name={icons.check}/></span> }
}
