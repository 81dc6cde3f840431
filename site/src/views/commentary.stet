// The beats of the chase so far, each of which takes the replay to its moment.
import ../replay
import ../rules/ticks { time_text }
import ../words/story { story_of }

pub view Commentary() {
  live beats = story_of(replay.reel, replay.revealed)

  <section class="plate padded">
    <h2>
      if replay.quarry is :heat(gazelle) {
        "How {gazelle.label}'s heat went"
      } else {
        "How the chase of the herd went"
      }
    </h2>
    if @beats.is_empty() { <p class="muted">"Nothing has happened yet."</p> }
    <ol id="story">
      for index, beat in @beats key index {
        <li>
          <button
            class="ghost small"
            aria-current={beat.tick == replay.tick}
            on.click={
              replay.seek(beat.tick)
              replay.bring_into_view()
            }
          >
            <span class="number muted">"{time_text(beat.tick)} "</span>
            {beat.happening.sentence()}
          </button>
        </li>
      }
    </ol>
  </section>
}
