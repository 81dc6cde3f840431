import widgets/tabs
import widgets/toasts
import ./keys
import ./replay
import ./rules/gazelles { Gazelle }
import ./views/board { Board }
import ./views/commentary { Commentary }
import ./views/focus_switch { FocusSwitch }
import ./views/heats { Heats }
import ./views/masthead { BrowserCopier, Copier, Masthead }
import ./views/note { Note }
import ./views/runs { Runs }
import ./views/search_switch { SearchSwitch }
import ./views/spares { Spares }
import ./views/stage { Stage }
import ./views/timeline { Timeline }
import ./views/transport { Transport }
import ./views/tuner { Tuner }

with Copier = BrowserCopier {}

view Page() {
  <main class="dark" on.keydown={keys.press(event)}>
    <Masthead/>
    <div class="table-top">
      <section class="arena" aria-label="The chase">
        <Heats/>
        <tabs.Panel id="heats" class="plate"><Stage/><Transport/><Timeline/></tabs.Panel>
      </section>
      <section class="bench" aria-label="The workbench">
        <Launch/>
        <div class="plate padded"><Board/><FocusSwitch/><SearchSwitch/><Tuner/></div>
        <Note/>
        <Spares/>
      </section>
      <div class="records"><Commentary/><Runs/></div>
    </div>
    <toasts.ToastList/>
  </main>
}

view Launch() {
  <div class="launch">
    <button class="primary" on.click={replay.release()}>
      if replay.is_released { "Watch it again" } else { "Release the cheetah" }
    </button>
    <div role="status">
      <p id="score"><b>"{replay.score.tags}"</b>" of {Gazelle.all.size} tagged"</p>
      <p id="herd-score">
        if replay.is_released {
          "Herd: {replay.herd_score.tags} of {Gazelle.all.size}"
        } else {
          "Herd: not run yet"
        }
      </p>
    </div>
  </div>
}
