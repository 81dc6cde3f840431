// The toymaker's note, which says what to do next.
import ../bench
import ../replay
import ../rules/gazelles { Gazelle }
import ../rules/ticks { time_text }
import ../rules/wiring { Wiring }
import ../words/advice { finding_of, hint_for }
import ../words/herd_advice { herd_finding_of, herd_hint_for }

live first_escape = replay.shown.heats.first_where(heat => heat.ending() != :tagged)?.gazelle

pub view Note() {
  live score = if replay.quarry == :herd { replay.herd_score } else { replay.score }

  <aside class="note" class.triumph={@score.tags == Gazelle.all.size}>
    <h2>"The toymaker says"</h2>
    <p id="note" aria-live="polite">{remark()}</p>
    if replay.is_settled { <NextStep/> }
  </aside>
}

view NextStep() {
  if replay.quarry == :herd and replay.reel.ending == :tagged { return }

  if replay.reel.ending != :tagged {
    <details><summary>"Give me a hint"</summary>{hint()}</details>
  } else if @first_escape is some(gazelle) {
    <button class="small" on.click={replay.watch(:heat(gazelle))}>
      "See how {gazelle.label} got away"
    </button>
  } else {
    <button class="small" on.click={replay.watch(:herd)}>"Chase the herd"</button>
  }
}

fn hint() -> Text {
  if replay.quarry == :herd {
    herd_hint_for(replay.shown.herd).text()
  } else {
    hint_for(bench.wiring).text
  }
}

fn remark() -> Text {
  if not replay.is_released {
    if bench.wiring != Wiring.straight_aim() {
      return "It's wound up. Release it when you're ready."
    }

    return "This cheetah has one wire, and aims straight at its prey. "
      + "Release it, and see how many of the six that catches."
  }

  if not replay.is_settled and replay.quarry == :herd {
    return "Each sight line has the color of the gazelle that it's watching. When the color changes, "
      + "its aim starts over."
  }

  if not replay.is_settled {
    return "Watch the white sight lines. While they stay parallel and shrink, it's on course for "
      + "a tag. When they fan out, it's overshooting."
  }

  :heat(gazelle) = replay.quarry else return herd_finding_of(replay.shown.herd)
  if @first_escape is not none { return finding_of(replay.shown.heat_of(gazelle)) }
  "All six, in {time_text(replay.score.ticks)} altogether! Falcons and robber flies steer by drift "
    + "too. Now for the harder job: picking one gazelle out of the herd."
}
