// The design that's being worked on, and the door that follows from it.
import router
import extra/undo
import widgets/toasts
import ./rolling
import ./rules/balance { balanced }
import ./rules/chalk { Color }
import ./rules/chisel { chiseled_clear, percent_taken }
import ./rules/design { Design }
import ./rules/door { door_of }
import ./rules/link
import ./rules/link_format { fits_link }
import ./rules/mounting { remounted }
import ./rules/point { Point }
import ./rules/shape { Dot, Shape, on_board }
import ./rules/wheel { Repeats }

// The page starts from the design in its address, so there's no earlier one to undo back to.
pub var kept = link.open(router.fragment()) else Design.first()

// While something is dragged, this is shown in its place. Only the end of a drag is a step to undo.
var draft: Design? = none
var history = undo.History<Design>.new(200)

pub live design = @draft else @kept
pub live shape = @design.shape
pub live door = door_of(@shape)

// Each chalk that's in use, and its place from the axle.
pub live chalk_held = Color.all.filter_map(color => { (color, try @design.held(@door, color)) })

pub live can_undo = @history.can_undo()
pub live can_redo = @history.can_redo()

pub fn change(take next: Design) {
  @draft = none
  if next != @kept { @history.record(replace(edit @kept, next)) }
}

pub fn try_out(take next: Design) { @draft = next }
pub fn keep_draft() { change(@design) }
pub fn drop_draft() { @draft = none }

// The design with its axle moved, if the stone has room for it there.
pub fn with_axle_at(axle: Point) -> Design? {
  @design.reshaped_leaving_chalk(try remounted(@design.shape, @door.outline, axle))
}

pub fn with_chalk_at(color: Color, place: Point) -> Design {
  @design.with_chalk(color, Dot.near(on_board(place)))
}

pub fn toggle_chalk(color: Color) {
  if @kept.chalk.has(color) { return change(@kept.without_chalk(color)) }
  change(@kept.with_chalk(color, chalk.usual_spot(@door, color)))
}

// Puts a new door in the cave mouth, and rolls it open.
pub fn start_with(shape: Shape) {
  proved require fits_link(shape)

  change(@kept.reshaped_carrying_chalk(shape))
  rolling.replay()
}

// Changes the stone on the same axle, and rolls it open.
pub fn touch_up(shape: Shape) {
  proved require fits_link(shape)

  change(@kept.reshaped_pinning_chalk(shape))
  rolling.replay()
}

pub fn change_repeats(by: Int) {
  repeats = Repeats.of(@door.wheel.repeats + by) else return
  start_with(@door.with_repeats(@shape, repeats))
}

pub fn chisel() {
  // The chisel's last resort is a circle. That this always rolls clear is tested, but not proved.
  cured = chiseled_clear(@door) else return toasts.show(
    "The chisel can't cure this stone. Try moving its axle.",
    kind: :warning,
  )

  before = @door.wheel
  change(@design.reshaped_leaving_chalk(cured))
  rolling.replay()
  percent = percent_taken(before, @door.wheel)
  amount = if percent < 1 { "less than 1%" } else { "{percent}%" }
  toasts.show("Chiseled away {amount} of the stone.")
}

pub fn balance_stone() {
  moved = balanced(@design.shape, @door) catch refusal {
    return match refusal {
      :already_balanced => toasts.show("The stone already balances on its axle.")
      :no_room => toasts.show(
        "There's no room for the axle where this stone would balance. Try making it thicker.",
        kind: :warning,
      )
    }
  }

  change(@design.reshaped_leaving_chalk(moved))
}

pub fn step_back() {
  drop_draft()
  @history.undo(edit @kept)
}

pub fn step_forward() {
  drop_draft()
  @history.redo(edit @kept)
}
