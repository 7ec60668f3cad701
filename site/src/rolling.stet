// How far the door has rolled, and where it's rolling to.
const seconds_to_open = 8.0

// This runs from 0, when the door is shut, to 1.
pub var openness = 0.0
var goal: F64? = none

pub live is_rolling = @goal is not none

pub fn stop_at(openness: F64) {
  @goal = none
  @openness = openness.clamp(0.0, 1.0)
}

pub fn toggle() {
  @goal = if @is_rolling { none } else if @openness == 1.0 { 0.0 } else { 1.0 }
}

// Shows off a new door. Someone who has asked for less motion just sees where it ends up.
pub fn replay() {
  if Window.matches_media("(prefers-reduced-motion: reduce)") { return stop_at(1.0) }
  @openness = 0.0
  @goal = 1.0
}

task roll_at_start { replay() }

task roll {
  run while @is_rolling

  var last_frame = await Window.next_frame()
  loop {
    now = await Window.next_frame()

    // A hidden tab gets no frames, so a long gap counts as a short one.
    advance(min(now - last_frame, 100.0) / 1000.0)
    last_frame = now
  }
}

fn advance(seconds: F64) {
  target = @goal else return
  step = seconds / seconds_to_open
  remaining = target - @openness
  if remaining.abs() <= step { stop_at(target) } else { @openness += step.copysign(remaining) }
}
