// The leaflet that comes in the box.
import widgets/dialog
import widgets/shortcuts
import ../keys

pub view Manual(on.close) {
  <dialog.Dialog class="manual" aria-label="How it works" on.close={on.close()}>
    <h2 tabindex="-1" autofocus>"How it works"</h2>
    <p>
      "You don't drive the cheetah. You wire it, and let go. It runs one heat against each gazelle, "
      "and tags her by getting within a meter before its spring runs down, in ten seconds. Each "
      "gazelle counts once, and chooses her dodge from how the chase has gone."
    </p>
    <div class="columns"><Eyes/><Motors/></div>
    <h3>"Wires"</h3>
    <p>
      "A wire multiplies its signal by its strength, and delivers it after its delay. Wires to one "
      "motor add up. In a replay, the beads swell with what they carry, and are hollow for left or less."
    </p>
    <h3>"Grip"</h3>
    <p>
      "Turning, speeding up and braking all draw on the same grip, which is the circle on the dial. "
      "Ask for more and the cheetah skids. Dust has less than half the grip of grass."
    </p>
    <Search/>
    <TheHerd/>
    <h3>"Keys"</h3>
    <shortcuts.Sheet commands={keys.commands}/>
    <footer><button on.click={on.close()}>"Close"</button></footer>
  </dialog.Dialog>
}

view Eyes() {
  <div>
    <h3>"Eyes"</h3>
    <p>
      "They see 75° to each side, for 30 m. Outside that every signal is zero, and it soon gives up."
    </p>
    <ul>
      <li><b>"Bearing"</b>" is how far left or right of its nose she is."</li>
      <li><b>"Drift"</b>" is how fast she slides across the hills behind her."</li>
      <li><b>"Size"</b>" is how big she looks."</li>
      <li><b>"Looming"</b>" is how fast she's growing."</li>
      <li><b>"Off-center"</b>" is her bearing, without the side."</li>
    </ul>
  </div>
}

view Motors() {
  <div>
    <h3>"Motors"</h3>
    <p>"Left alone, they run it straight ahead at 12 m/s."</p>
    <ul>
      <li><b>"Steering"</b>" turns its heavy body, which is slow to follow."</li>
      <li><b>"Tail"</b>" throws it into a turn at once, but only while it's swinging."</li>
      <li><b>"Speed"</b>" sets its pace, from 6 to 18 m/s."</li>
    </ul>
  </div>
}

view Search() {
  <h3>"Search"</h3>
  <p>
    "Turn this switch on, and it comes round for another try whenever it has nobody to watch. Steering "
    "is told 100% to the side that it last saw her on, or to the right if she was dead ahead, and Speed "
    "is told −50%, in place of their wires. The tail still answers to its own. In the herd it goes by "
    "the gazelle that it watched last."
  </p>
  <p>
    "The wires have the motors again as soon as there's someone to watch. It gives up after 3 s of "
    "searching, where it would have after 1.2 s. On the chart, a search's orders are the cream lines. "
    "The switch isn't one of the six wires."
  </p>
}

view TheHerd() {
  <h3>"The herd"</h3>
  <p>
    "Every release also runs it after all six at once, on the seventh tab. Each dodges in her own way, "
    "watched or not, and then heads back to the others. Any that it comes within a meter of is tagged "
    "and winds down, and it runs on until it has all six, 30 s are up, or it has had nobody untagged "
    "in view for 1.2 s, or 3 s with Search on. The herd has its own score: more tags win, and then "
    "the earlier last tag."
  </p>
  <p>"It watches one untagged gazelle in view at a time, and all five signals are hers."</p>
  <ul>
    <li><b>"Nearest"</b>" watches the closest."</li>
    <li><b>"Straight ahead"</b>" watches the one at the smallest angle from its nose."</li>
    <li>
      <b>"Locked on"</b>" keeps one until she's tagged or out of view, then takes the nearest."
    </li>
  </ul>
  <p>
    "Ties go by the tabs' order. Drift and Looming are zero on its first tick with another gazelle, "
    "though what's already in a wire still arrives. The sight lines, and the band on the chart, have "
    "the color of the one that it's watching."
  </p>
}
