// Whether the window is as narrow as a phone's, for the drawings that change their shape there.
pub var is_narrow = false

task watch_window {
  loop {
    @is_narrow = Window.size().0 < 640
    await Window.wait_for(["resize"])
  }
}
