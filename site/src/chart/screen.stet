// Marks and lines are sized by the window, so that they can still be made out on a phone.
import ./drawing { sheet_size }

var window_size = Window.size()

task follow_window {
  loop {
    await Window.wait_for(["resize"])
    @window_size = Window.size()
  }
}

// About one pixel's worth of chart, when the frame shows a square that's `size` across.
pub fn unit_for(size: F64) -> F64 {
  (width, height) = @window_size
  size / (1.15 * F64(min(width, height))).clamp(420.0, 720.0)
}

// A true pixel's worth of chart or a little more, when the frame shows the whole sheet below a
// `band` of so many pixels. The frame's size follows the layout in app.css.
pub fn pixel_below(band: F64) -> F64 {
  (width, height) = (F64(@window_size.0), F64(@window_size.1))
  (across, down) = if width <= 760.0 {
    (width - 10.0, min(width, 0.58 * height) - 10.0)
  } else {
    (width - 490.0, height - 64.0)
  }

  sheet_size / min(across, down - band).clamp(120.0, 720.0)
}
