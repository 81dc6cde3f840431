import ./paint/scene { paint_scene }
import ./rules/chase { Chase }
import ./rules/wiring { Wiring }
import ./views/canvas { Canvas }

view Page() {
  <main class="dark">
    <header class="masthead">
      <h1>"The Tin Cheetah"</h1>
      <p>"Wire its eyes to its legs and tail, then let it loose."</p>
    </header>
    <Canvas
      id="field"
      shows={0}
      on.paint={paint_scene(value, Chase(:dash, Wiring()), 0.0)}
      role="img"
      aria-label="The plain"
    />
  </main>
}
