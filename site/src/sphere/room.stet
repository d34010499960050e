// Finds room on the canvas for the planet, clear of the controls that float over it.

// As shares of the canvas's width and height.
pub const widest = 0.47
const tallest = 0.42
const usual_middle = 0.47

const gap = 4.0

// Sizes in pixels. The bar runs along the bottom, and the buttons are in the top right corner.
pub data Room {
  width: F64 = 1.0,
  height: F64 = 1.0,
  bar_height: F64 = 0.0,
  buttons_width: F64 = 0.0,
  buttons_height: F64 = 0.0,
}

// The bar's height changes with its words. The planet keeps clear of the tallest that it has been
// in a window of this size, so that it doesn't jump about under the pointer.
pub fn Room.after(self, before: Room) -> Room {
  if @width != before.width or @height != before.height { return self }
  Room { ..self, bar_height: max(@bar_height, before.bar_height) }
}

// The lowest that the planet may reach.
fn Room.floor(self) -> F64 { @height - @bar_height - gap }

// The height of the middle, and the half height, of an ellipse that's `aspect` times as wide as
// it's tall. It moves up or down to clear the controls, and shrinks only if that isn't enough.
pub fn Room.fit(self, aspect: F64) -> (F64, F64) {
  // On any real screen, its foot is above the bar.
  claim if is_real(self) and 1.0 <= aspect <= 2.0 { result.0 + result.1 < @height - @bar_height }

  ceiling = @height * (usual_middle - tallest)

  // Squeezing the canvas sideways makes the ellipse a circle, which must miss the buttons' corner.
  aside = max(@width / 2.0 - @buttons_width - gap, 0.0) / aspect
  corner = @buttons_height + gap
  below = @floor() - corner
  beside_buttons = if below <= aside or below < 1.0 {
    aside
  } else {
    (aside * aside + below * below) / (2.0 * below)
  }

  usual = min(@width * widest / aspect, @height * tallest)
  radius = max(min(usual, min((@floor() - ceiling) / 2.0, beside_buttons)), 1.0)
  prove if is_real(self) and 1.0 <= aspect <= 2.0 { 1.0 <= radius <= 1e5 }
  highest = if radius > aside { corner + ((radius - aside) * (radius + aside)).sqrt() } else { 0.0 }
  (@above_bar(max(@height * usual_middle, highest), radius), radius)
}

// Raises the middle, if that's needed for the foot to clear the bar.
fn Room.above_bar(self, middle: F64, radius: F64) -> F64 {
  claim if is_real(self) and 1.0 <= radius <= 1e5 { result + radius < @height - @bar_height }

  if middle < @floor() - radius { middle } else { @floor() - radius }
}

spec fn is_real(room: Room) -> Bool {
  0.0 <= room.width <= 1e5
    and 0.0 <= room.height <= 1e5
    and 0.0 <= room.bar_height <= 1e5
    and 0.0 <= room.buttons_width <= 1e5
    and 0.0 <= room.buttons_height <= 1e5
}
