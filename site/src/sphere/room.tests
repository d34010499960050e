type Pixels = Int where 200 <= it <= 4000
type ControlPixels = Int where 30 <= it <= 90

test "the planet is on the canvas, and clear of the bar and the buttons" (
  width: Pixels,
  height: Pixels,
  bar: ControlPixels,
  button: ControlPixels,
  is_wide: Bool,
) {
  room = Room {
    width: F64(width),
    height: F64(height),
    bar_height: F64(bar),
    buttons_width: F64(button * 4),
    buttons_height: F64(button),
  }

  aspect = if is_wide { 2.0 } else { 1.0 }
  (middle, radius) = room.fit(aspect)
  for degrees in 0..360 {
    x = room.width / 2.0 + aspect * radius * F64(degrees).to_radians().cos()
    y = middle + radius * F64(degrees).to_radians().sin()
    expect 0.0 < x < room.width and 0.0 < y < room.height - room.bar_height
    expect x < room.width - room.buttons_width or y > room.buttons_height
  }

  // It's never much smaller than what would fit under the buttons.
  strip = room.height - room.bar_height - room.buttons_height - 8.0
  expect radius >= 0.8 * min(room.width / aspect, strip) / 2.0
}

test "where the controls aren't in the way, they make no difference" {
  bare = Room { width: 940.0, height: 800.0 }
  expect Room { ..bare, bar_height: 68.0, buttons_width: 152.0, buttons_height: 52.0 }.fit(1.0)
    == (376.0, 336.0)
}

test "a bar that gets shorter gives its room back only when the window changes" {
  tall = Room { width: 360.0, height: 320.0, bar_height: 99.0 }
  short = Room { ..tall, bar_height: 68.0 }
  expect short.after(tall) == tall and tall.after(short) == tall
  expect Room { ..short, width: 400.0 }.after(tall).bar_height == 68.0
}
