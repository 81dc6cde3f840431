// The toymaker's note, which says what to do next.
import ../bench
import ../replay
import ../rules/gazelles { Gazelle }
import ../rules/ticks { time_text }
import ../rules/wiring { Wiring }
import ../words/advice { finding_of, hint_for }
import ../words/labels { herd_result_text }

live first_escape = replay.shown.chases.first_where(chase => chase.ending() != :tagged)?.gazelle

pub view Note() {
  <aside class="note" class.triumph={replay.score.tags == Gazelle.all.size}>
    <h2>"The toymaker says"</h2>
    <p id="note" aria-live="polite">{remark()}</p>
    if replay.is_settled and @first_escape is some(gazelle) {
      if replay.reel.ending == :tagged {
        <button class="small" on.click={replay.watch(:heat(gazelle))}>
          "See how {gazelle.label} got away"
        </button>
      } else {
        <details><summary>"Give me a hint"</summary>{hint_for(bench.wiring).text}</details>
      }
    }
  </aside>
}

fn remark() -> Text {
  if not replay.is_released {
    if bench.wiring != Wiring.straight_aim() {
      return "It's wound up. Release it when you're ready."
    }

    return "This cheetah has one wire, and aims straight at its prey. "
      + "Release it, and see how many of the six that catches."
  }

  if not replay.is_settled {
    return "Watch the white sight lines. While they stay parallel and shrink, it's on course for "
      + "a tag. When they fan out, it's overshooting."
  }

  :heat(gazelle) = replay.quarry else return herd_result_text(replay.herd_score)
  if @first_escape is not none { return finding_of(replay.shown.chase_of(gazelle)) }
  "All six, in {time_text(replay.score.ticks)} altogether! Falcons and robber flies steer by drift "
    + "too. Can you do it sooner, or with fewer wires?"
}
