import browser
import icons { Icon }
import ../sharing
import ../workshop
import ./plan { cutting_plan }

pub view Toolbar() {
  <div class="row">
    <button class="ghost" disabled={not workshop.can_undo} on.click={workshop.step_back()}>
      <Icon name={icons.undo_2}/>"Undo"
    </button>
    <button class="ghost" disabled={not workshop.can_redo} on.click={workshop.step_forward()}>
      <Icon name={icons.redo_2}/>"Redo"
    </button>
    <button class="ghost" on.click={sharing.copy_link()}>
      <Icon name={icons.link}/>"Copy link"
    </button>
    <button
      class="ghost"
      data-tip="Download the stone and its track, to cut from card at 1:40"
      on.click={Files.download(File([cutting_plan(workshop.door)], "wheel-and-road.svg"))}
    >
      <Icon name={icons.scissors}/>"Cutting plan"
    </button>
  </div>
}
