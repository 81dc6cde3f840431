import widgets/tabs
import widgets/toasts
import ./bench
import ./keys
import ./links
import ./replay
import ./rules/gazelles { Gazelle }
import ./rules/wiring { Wiring }
import ./saves
import ./views/board { Board }
import ./views/commentary { Commentary }
import ./views/focus_switch { FocusSwitch }
import ./views/heats { Heats }
import ./views/masthead { BrowserCopier, Copier, Masthead }
import ./views/note { Note }
import ./views/runs { Runs }
import ./views/search_switch { SearchSwitch }
import ./views/spares { Spares }
import ./views/stage { Stage }
import ./views/timeline { Timeline }
import ./views/transport { Transport }
import ./views/tuner { Tuner }

with Copier = BrowserCopier {}

task open_up {
  replay.line_up(saves.last_saved else Wiring.straight_aim())
  links.follow()

  // With a link or without, the tab may have had other wires before this page was loaded.
  if saves.last_saved is not none { saves.shelve(bench.wiring) }
}

view Page() {
  <main class="dark" on.keydown={keys.press(event)}>
    <Masthead/>
    <div class="table-top">
      <section class="arena" aria-label="The chase">
        <Heats/>
        <tabs.Panel id="heats" class="plate"><Stage/><Transport/><Timeline/></tabs.Panel>
      </section>
      <section class="bench" aria-label="The workbench">
        <Launch/>
        <div class="plate padded"><Board/><FocusSwitch/><SearchSwitch/><Tuner/></div>
        <Note/>
        <Spares/>
      </section>
      <div class="records"><Commentary/><Runs/></div>
    </div>
    <toasts.ToastList/>
  </main>
}

view Launch() {
  <div class="launch">
    <button class="primary" on.click={replay.release()}>
      if replay.is_released { "Watch it again" } else { "Release the cheetah" }
    </button>
    <div role="status">
      <p id="score"><b>"{replay.score.tags}"</b>" of {Gazelle.all.size} tagged"</p>
      <p id="herd-score">
        if replay.is_released {
          "Herd: {replay.herd_score.tags} of {Gazelle.all.size}"
        } else {
          "Herd: not run yet"
        }
      </p>
    </div>
  </div>
}
