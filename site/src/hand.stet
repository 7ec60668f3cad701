// What the pointer is doing on a drawing board. Nothing is kept until it's let go.
import widgets/toasts
import ./rules/point { Point }
import ./rules/strokes
import ./workshop

pub type Gesture = outline(List<Point>)

// Only the pointer that began a gesture can go on with it, so a second finger does nothing.
data Hold { pointer: Int, gesture: Gesture }

var hold: Hold? = none

pub live gesture = @hold?.gesture

pub fn begin(event: PointerEvent, gesture: Gesture) {
  if event.button != 0 { return }
  if @hold is some(held) and held.pointer != event.id { return }
  @hold = Hold { pointer: event.id, gesture }
}

pub fn move(event: PointerEvent, to: Point) {
  if edit @hold is some(held) and held.pointer == event.id {
    match edit held.gesture {
      :outline(stroke) => stroke.push(to)
    }
  }
}

pub fn release(event: PointerEvent) {
  held = @hold else return
  if held.pointer != event.id { return }
  match held.gesture {
    :outline(stroke) => finish_outline(stroke)
  }

  drop_all()
}

pub fn cancel(event: PointerEvent) {
  if @hold?.pointer == event.id { drop_all() }
}

pub fn drop_all() { @hold = none }

// A button that's let go in another window is never reported.
task drop_on_blur {
  loop {
    await Window.wait_for(["blur"])
    drop_all()
  }
}

fn finish_outline(stroke: [Point]) {
  match strokes.stone_from(stroke) {
    some(shape) => workshop.start_with(shape)
    none => toasts.show("That has no room for an axle. Draw a wider loop.", kind: :warning)
  }
}
