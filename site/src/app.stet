import widgets/shortcuts
import widgets/toasts
import widgets/tooltips
import ./hand
import ./rules/presets
import ./views/border { Border }
import ./views/chalk_marks { ChalkTray }
import ./views/explanation { Explanation }
import ./views/findings { Findings }
import ./views/roll_controls { RollControls }
import ./views/scene { Scene }
import ./views/shelf { Shelf }
import ./views/stone_board { BalanceButton, StoneBoard }
import ./views/tool_picker { ToolPicker }
import ./views/toolbar { Toolbar }
import ./views/track_board { RepeatsStepper, TrackBoard }
import ./workshop

type Command = undo | redo | let_go

const commands: List<shortcuts.Command<Command>> = [
  shortcuts.Command { id: Command.undo, label: "Undo", keys: "mod+z" },
  shortcuts.Command { id: Command.redo, label: "Redo", keys: "mod+shift+z" },
  shortcuts.Command { id: Command.let_go, label: "Abandon a stroke or a drag", keys: "escape" },
]

fn run(command: Command) {
  hand.drop_all()
  match command {
    :undo => workshop.step_back()
    :redo => workshop.step_forward()
    :let_go => {}
  }
}

view Page() {
  var listener = shortcuts.Listener()

  <div class="page dark" on.keydown={if @listener.press(event, commands) is some(id) { run(id) }}>
    <header class="masthead">
      <hgroup>
        <h1>"A Road for Any Wheel"</h1>
        <p>"Draw a stone door and get its track, or draw the track and get the door."</p>
      </hgroup>
      <Toolbar/>
    </header>
    <Border door={workshop.door}/>
    <main class="benches">
      <section class="panel scene-panel" aria-label="The cave">
        <Scene/>
        <RollControls/>
      </section>
      <StonePanel/>
      <TrackPanel/>
    </main>
    <Explanation/>
    <toasts.ToastList/>
    <tooltips.Tooltips/>
  </div>
}

view StonePanel() {
  <section class="panel stone-panel" aria-label="The stone">
    <header>
      <h2>"The stone"</h2>
      <p>"Draw a loop, or drag the axle."</p>
      <BalanceButton/>
    </header>
    <ToolPicker/>
    <StoneBoard/>
    <footer>
      <Shelf label="Stones to start from" presets={presets.stones}/>
      <ChalkTray/>
    </footer>
    <Findings/>
  </section>
}

view TrackPanel() {
  <section class="panel track-panel" aria-label="The track">
    <header>
      <h2>"The track"</h2>
      <p>"Draw a stretch of ground, long or short."</p>
      <RepeatsStepper/>
    </header>
    <TrackBoard/>
    <footer>
      <Shelf label="Tracks to start from" presets={presets.grounds}/>
    </footer>
  </section>
}
