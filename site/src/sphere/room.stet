// Finds room on the canvas for the planet, clear of the controls that float over it.
import ./rect { Rect }

// As shares of the canvas's width and height.
pub const widest = 0.47
const tallest = 0.42
const usual_middle = 0.47

const gap = 4.0

// The canvas's size, and where its controls are now. The bar runs along the bottom, and the buttons
// are in the top right corner.
//
// The bar's height changes with its words. So that the planet doesn't jump about under the pointer,
// it keeps clear of `tallest_bar`: the highest that the bar has reached above the canvas's foot, in
// a window of this size.
pub type Room {
  pub readonly width: F64,
  pub readonly height: F64,
  pub readonly title: Rect,
  pub readonly buttons: Rect,
  pub readonly bar: Rect,
  pub readonly tallest_bar: F64,
}

pub fn Room.new(width: F64, height: F64, title: Rect, buttons: Rect, bar: Rect) -> Room {
  Room { width, height, title, buttons, bar, tallest_bar: height - bar.top }
}

// A canvas whose controls take up no room.
pub fn Room.bare(width: F64, height: F64) -> Room {
  Room(
    width,
    height,
    title: Rect.around(0.0, 0.0, 0.0, 0.0),
    buttons: Rect.around(width, 0.0, 0.0, 0.0),
    bar: Rect.around(0.0, height, 0.0, 0.0),
  )
}

// This room, remembering the tallest bar of the one before it.
pub fn Room.after(self, before: Room) -> Room {
  if @width != before.width or @height != before.height { return self }
  Room { ..self, tallest_bar: max(@tallest_bar, before.tallest_bar) }
}

// The lowest that the planet may reach.
fn Room.floor(self) -> F64 { @height - @tallest_bar - gap }

// The height of the middle, and the half height, of an ellipse that's `aspect` times as wide as
// it's tall. It moves up or down to clear the controls, and shrinks only if that isn't enough.
pub fn Room.fit(self, aspect: F64) -> (F64, F64) {
  // On any real screen, its foot is above the bar.
  claim if is_real(self) and 1.0 <= aspect <= 2.0 { result.0 + result.1 < @height - @tallest_bar }

  ceiling = @height * (usual_middle - tallest)

  // Squeezing the canvas sideways makes the ellipse a circle, which must miss the buttons' corner.
  aside = max(@buttons.left - @width / 2.0 - gap, 0.0) / aspect
  corner = @buttons.bottom + gap
  below = @floor() - corner
  beside_buttons = if below <= aside or below < 1.0 {
    aside
  } else {
    (aside * aside + below * below) / (2.0 * below)
  }

  usual = min(@width * widest / aspect, @height * tallest)
  radius = max(min(usual, min((@floor() - ceiling) / 2.0, beside_buttons)), 1.0)
  prove if is_real(self) and 1.0 <= aspect <= 2.0 { 1.0 <= radius <= 1e5 }
  highest = if radius > aside { corner + ((radius - aside) * (radius + aside)).sqrt() } else { 0.0 }
  (@above_bar(max(@height * usual_middle, highest), radius), radius)
}

// Raises the middle, if that's needed for the foot to clear the bar.
fn Room.above_bar(self, middle: F64, radius: F64) -> F64 {
  claim if is_real(self) and 1.0 <= radius <= 1e5 { result + radius < @height - @tallest_bar }

  if middle < @floor() - radius { middle } else { @floor() - radius }
}

spec fn is_real(room: Room) -> Bool {
  0.0 <= room.width <= 1e5
    and 0.0 <= room.height <= 1e5
    and 0.0 <= room.tallest_bar <= 1e5
    and room.buttons.left.abs() <= 1e5
    and 0.0 <= room.buttons.bottom <= 1e5
}
