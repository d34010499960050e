type Pixels = Int where 200 <= it <= 4000
type ControlPixels = Int where 30 <= it <= 90

// The bar runs right along the canvas's foot, and the buttons fill its top right corner.
fn room_with(width: F64, height: F64, bar: F64, buttons: (F64, F64) = (0.0, 0.0)) -> Room {
  Room(
    width,
    height,
    title: Rect.around(0.0, 0.0, 0.0, 0.0),
    buttons: Rect { left: width - buttons.0, top: 0.0, right: width, bottom: buttons.1 },
    bar: Rect { left: 0.0, top: height - bar, right: width, bottom: height },
  )
}

test "the planet is on the canvas, and clear of the bar and the buttons" (
  width: Pixels,
  height: Pixels,
  bar: ControlPixels,
  button: ControlPixels,
  is_wide: Bool,
) {
  room = room_with(F64(width), F64(height), F64(bar), buttons: (F64(button * 4), F64(button)))
  aspect = if is_wide { 2.0 } else { 1.0 }
  (middle, radius) = room.fit(aspect)
  for degrees in 0..360 {
    x = room.width / 2.0 + aspect * radius * F64(degrees).to_radians().cos()
    y = middle + radius * F64(degrees).to_radians().sin()
    expect 0.0 < x < room.width and 0.0 < y < room.bar.top
    expect x < room.buttons.left or y > room.buttons.bottom
  }

  // It's never much smaller than what would fit under the buttons.
  strip = room.bar.top - room.buttons.bottom - 8.0
  expect radius >= 0.8 * min(room.width / aspect, strip) / 2.0
}

test "where the controls aren't in the way, they make no difference" {
  expect room_with(940.0, 800.0, 68.0, buttons: (152.0, 52.0)).fit(1.0) == (376.0, 336.0)
}

test "a bar that gets shorter gives its room back only when the window changes" {
  (tall, short) = (room_with(360.0, 320.0, 99.0), room_with(360.0, 320.0, 68.0))
  expect short.after(tall) == Room { ..short, tallest_bar: 99.0 } and tall.after(short) == tall
  expect short.after(tall).fit(1.0) == tall.fit(1.0) and short.fit(1.0) != tall.fit(1.0)
  expect room_with(400.0, 320.0, 68.0).after(tall).tallest_bar == 68.0
}
