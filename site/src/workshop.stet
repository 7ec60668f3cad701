// The design that's being worked on, and the door that follows from it.
import extra/undo
import ./rolling
import ./rules/design { Design }
import ./rules/door { Door }
import ./rules/shape { Shape }

pub var design = Design.first()
var history = undo.History<Design>.new(200)

pub live shape = @design.shape
pub live door = Door.from_shape(@shape) else panic("only shapes that make a door are kept")
pub live can_undo = @history.can_undo()
pub live can_redo = @history.can_redo()

pub fn change(take next: Design) {
  if next != @design { @history.record(replace(edit @design, next)) }
}

// Puts a new door in the cave mouth, and rolls it open.
pub fn start_with(shape: Shape) {
  change(Design { shape })
  rolling.replay()
}

pub fn step_back() { @history.undo(edit @design) }
pub fn step_forward() { @history.redo(edit @design) }
