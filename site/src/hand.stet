// What the pointer is doing on a drawing board. Nothing is kept until it's let go.
import widgets/toasts
import ./rules/chalk { Color }
import ./rules/drawn_ground { ground_from, is_noticeably_tilted }
import ./rules/loops { stone_from }
import ./rules/mounting { Refusal }
import ./rules/point { Point }
import ./rules/shape { on_board }
import ./rules/touch_up { drawn_in_copies, touched_up }
import ./rules/wheel { Repeats }
import ./tools { Tool }
import ./workshop

// A press that strays no further than this is a tap.
const tap_distance = 4.0

// The track's board gives this much of its width to one turn of the wheel, at most.
pub const turn_width = 880.0

// A drag keeps where its piece started, so that the piece doesn't jump to the pointer.
pub type Gesture = outline | ground | axle(from: Point) | chalk(color: Color, from: Point)

// Only the pointer that began a gesture can go on with it, so a second finger does nothing.
data Hold { pointer: Int, gesture: Gesture, trail: List<Point>, is_tap: Bool = true }

// Where the pointer counts as being. On the stone's board, that's a little way inside the edges,
// except for a Remove, which has to get past a stone that reaches them.
fn Hold.aim(self, place: Point) -> Point {
  is_free = @gesture == :ground or (@gesture == :outline and tools.tool == :remove)
  if is_free { place } else { on_board(place) }
}

fn Hold.stroke(self) -> List<Point> { @trail.map(place => @aim(place)) }

var hold: Hold? = none

// What has been drawn so far, if this is the gesture that's under way.
pub fn stroke_of(gesture: Gesture) -> List<Point> {
  if @hold is some(held) and held.gesture == gesture and not held.is_tap {
    held.stroke()
  } else {
    []
  }
}

pub fn begin(event: PointerEvent, gesture: Gesture, at: Point) {
  if event.button != 0 { return }
  if @hold is some(held) and held.pointer != event.id { return }
  @hold = Hold { pointer: event.id, gesture, trail: [at] }
}

pub fn move(event: PointerEvent, to: Point) {
  held = @hold else return
  if held.pointer != event.id { return }
  shift = held.aim(to) - held.aim(held.trail[0])
  if held.is_tap and shift.length() <= tap_distance { return }
  @hold = Hold { ..held, trail: held.trail + [to], is_tap: false }
  match held.gesture {
    :outline | :ground => {}
    :axle(from) => if workshop.with_axle_at(from + shift) is some(next) { workshop.try_out(next) }
    :chalk(color, from) => workshop.try_out(workshop.with_chalk_at(color, from + shift))
  }
}

pub fn release(event: PointerEvent) {
  held = @hold else return
  if held.pointer != event.id { return }
  match held.gesture {
    :outline if held.is_tap => stick_chalk(held.trail[0])
    :outline => finish_outline(held.stroke())
    :ground => finish_ground(held.stroke())
    :chalk(color, _) if held.is_tap => workshop.toggle_chalk(color)
    :axle(_) | :chalk(_, _) => workshop.keep_draft()
  }

  drop_all()
}

pub fn cancel(event: PointerEvent) {
  if @hold?.pointer == event.id { drop_all() }
}

pub fn drop_all() {
  @hold = none
  workshop.drop_draft()
}

// A button that's let go in another window is never reported.
task drop_on_blur {
  loop {
    await Window.wait_for(["blur"])
    drop_all()
  }
}

fn stick_chalk(place: Point) {
  match workshop.design.spare_color() {
    some(color) => workshop.change(workshop.with_chalk_at(color, place))
    none => toasts.show("All the chalk is in use. Tap a point to rub it off.")
  }
}

fn finish_outline(stroke: [Point]) {
  (door, copies) = (workshop.door, tools.copies)
  {
    match tools.tool {
      :draw if copies == 1 => workshop.start_with(stone_from(stroke))
      :draw => workshop.start_with(drawn_in_copies(stroke, copies))
      :add => workshop.touch_up(touched_up(door, :add, stroke, copies))
      :remove => workshop.touch_up(touched_up(door, :remove, stroke, copies))
    }
  } catch refusal {
    toasts.show(advice(refusal, tools.tool, copies), kind: :warning)
  }
}

fn advice(refusal: Refusal, tool: Tool, copies: Repeats) -> Str {
  match refusal {
    :no_room if tool == :draw and copies == 1 => "That has no room for an axle. Draw a wider loop."
    :no_room if tool == :draw =>
      "That has no room for an axle. Draw so that the copies cover or surround the middle."
    :no_room => "That leaves no room for the axle. Keep 10 cm clear of it, or move it first."
    :off_board => "The stone would reach past the board's edge. Draw nearer the center."
    :no_change if tool == :remove =>
      "That would change nothing. Draw a loop that cuts in from the stone's edge."
    :no_change =>
      "That would change nothing. Draw a loop that's partly on the stone and partly off."
    :too_intricate => "That's too intricate for a link. Try a simpler loop, or fewer copies."
  }
}

fn finish_ground(stroke: [Point]) {
  shape = ground_from(stroke, turn_width)
    else return toasts.show("That's too short to roll on. Draw further sideways.", kind: :warning)

  workshop.start_with(shape)
  if is_noticeably_tilted(stroke) {
    toasts.show("Tilted the ground so that its ends meet. To keep a step, draw its cliff too.")
  }
}
