// Marks and lines are sized by the window, so that they can still be made out on a phone.

var window_size = Window.size()

task follow_window {
  loop {
    await Window.wait_for(["resize"])
    @window_size = Window.size()
  }
}

// About one pixel's worth of chart, when the frame shows a square that's `size` across.
pub fn unit_for(size: F64) -> F64 {
  (width, height) = @window_size
  size / (1.15 * F64(min(width, height))).clamp(420.0, 720.0)
}
