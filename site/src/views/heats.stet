// A tab for each gazelle and one for the herd, each with its chase in miniature.
import icons { Icon }
import widgets/tabs
import ../paint/colors { coat_of }
import ../paint/profile { paint_herd_portrait, paint_portrait }
import ../paint/scene { paint_map }
import ../paint/sheet { Sheet }
import ../replay
import ../rules/gazelles { Gazelle }
import ../rules/reel { Reel, quarries }
import ../words/labels { herd_result_text, name_of, result_text, style_of }
import ./canvas { Canvas }

pub view Heats() {
  <tabs.Tabs
    id="heats"
    class="heats"
    aria-label="Gazelles"
    items={quarries}
    selected={replay.quarry}
    on.select={replay.watch(value)}
  >
    view label(quarry) {
      if quarry is :heat(gazelle) { <HeatTab gazelle={gazelle}/> } else { <WholeHerd/> }
    }
  </tabs.Tabs>
}

view HeatTab(gazelle: Gazelle) {
  live heat = replay.shown.heat_of(gazelle)
  live reel = Reel.of_heat(@heat)
  live tick = min(replay.revealed, @heat.last_tick())
  live ending = @heat.ending_by(@tick)

  fn paint(sheet: Sheet) {
    if replay.is_released { paint_map(sheet, @reel, @tick) } else { paint_portrait(sheet, gazelle) }
  }

  <Canvas class="map" aria-hidden="true" shows={(replay.edition, @tick)} on.paint={paint(value)}/>
  <b style.color={coat_of(gazelle)}>{gazelle.label}</b>
  <small class="result" class.tagged={@ending == :tagged}>
    if @ending is not none {
      {result_text(@heat)}
    } else if replay.is_released {
      "Running…"
    } else {
      {style_of(gazelle)}
    }
  </small>
  if @ending == :tagged { <span class="rosette"><Icon name={icons.check}/></span> }
}

view WholeHerd() {
  live reel = Reel(replay.shown, :herd)
  live tick = min(replay.revealed, @reel.last_tick())
  live ending = @reel.ending_by(@tick)

  fn paint(sheet: Sheet) {
    if replay.is_released { paint_map(sheet, @reel, @tick) } else { paint_herd_portrait(sheet) }
  }

  <Canvas class="map" aria-hidden="true" shows={(replay.edition, @tick)} on.paint={paint(value)}/>
  <b>{name_of(:herd)}</b>
  <small id="herd-result" class.tagged={@ending == :tagged}>
    if @ending is not none {
      {herd_result_text(replay.herd_score)}
    } else if replay.is_released {
      "Running…"
    } else {
      "All at once"
    }
  </small>
  if @ending == :tagged { <span class="rosette"><Icon name={icons.check}/></span> }
}
