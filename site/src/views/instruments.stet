import ../paint/instruments { paint_eye, paint_grip }
import ../replay
import ../rules/grip { Push }
import ./canvas { Canvas }

pub view Instruments() {
  live frame = replay.reel.at(replay.tick)
  live moment = (replay.edition, replay.quarry, replay.tick)

  <figure class="eye">
    <Canvas id="eye" aria-hidden="true" shows={@moment} on.paint={paint_eye(value, @frame)}/>
    <figcaption>
      match (replay.quarry, @frame.watched) {
        (:heat(_), some(_)) => "What it sees"
        (:heat(_), none) => "It can't see her"
        (:herd, some(gazelle)) => "It's watching {gazelle.label}"
        (:herd, none) => "It has nobody to watch"
      }
    </figcaption>
  </figure>
  <figure class="grip">
    <Canvas
      id="grip"
      aria-hidden="true"
      shows={@moment}
      on.paint={paint_grip(value, @frame.cheetah.push)}
    />
    <figcaption class="number">
      <b>"{@frame.cheetah.speed.to_fixed(1)} m/s"</b>
      <span>{grip_text(@frame.cheetah.push)}</span>
      <span>"on {@frame.cheetah.push.surface.name}"</span>
    </figcaption>
  </figure>
}

fn grip_text(push: Push) -> Text {
  if push.is_skidding { "Skidding" } else { "{(push.load() * 100.0).to_fixed(0)}% of grip" }
}
