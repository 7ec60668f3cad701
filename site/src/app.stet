import ./views/roll_controls { RollControls }
import ./views/scene { Scene }

view Page() {
  <div class="page dark">
    <header class="masthead">
      <hgroup>
        <h1>"A Road for Any Wheel"</h1>
        <p>"Draw a stone door, and get the track on which it rolls level. Or draw the track."</p>
      </hgroup>
    </header>
    <main class="benches">
      <section class="panel scene-panel" aria-label="The cave">
        <Scene/>
        <RollControls/>
      </section>
    </main>
  </div>
}
