// Finds room on the canvas for the planet, clear of the controls that float over it.

// As shares of the canvas's width and height.
pub const widest = 0.47
const tallest = 0.42
const usual_middle = 0.47

const gap = 4.0

// Sizes in pixels. The bar runs along the bottom, and the buttons are in the top right corner.
pub data Room {
  width: F64 = 1.0,
  height: F64 = 1.0,
  bar_height: F64 = 0.0,
  buttons_width: F64 = 0.0,
  buttons_height: F64 = 0.0,
}

// The bar's height changes with its words. The planet keeps clear of the tallest that it has been
// in a window of this size, so that it doesn't jump about under the pointer.
pub fn Room.after(self, before: Room) -> Room {
  if @width != before.width or @height != before.height { return self }
  Room { ..self, bar_height: max(@bar_height, before.bar_height) }
}

// The lowest that the planet may reach.
pub fn Room.floor(self) -> F64 { @height - @bar_height - gap }

// The height of the middle, and the half height, of an ellipse that's `aspect` times as wide as
// it's tall. It moves up or down to clear the controls, and shrinks only if that isn't enough.
pub fn Room.fit(self, aspect: F64) -> (F64, F64) {
  ceiling = @height * (usual_middle - tallest)

  // Squeezing the canvas sideways makes the ellipse a circle, which must miss the buttons' corner.
  aside = max(@width / 2.0 - @buttons_width - gap, 0.0) / aspect
  corner = @buttons_height + gap
  below = @floor() - corner
  beside_buttons = if aside >= below {
    aside
  } else {
    (aside * aside + below * below) / (2.0 * below)
  }

  usual = min(@width * widest / aspect, @height * tallest)
  radius = max(min(usual, min((@floor() - ceiling) / 2.0, beside_buttons)), 1.0)
  highest = if radius > aside { corner + (radius * radius - aside * aside).sqrt() } else { 0.0 }
  (min(max(@height * usual_middle, highest), @floor() - radius), radius)
}
