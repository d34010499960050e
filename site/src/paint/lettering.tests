// The tests' own idea of how large a name is, and of where it goes unless it's crowded. It uses
// none of the code that it checks.
import ../sphere/lens { Lens }
import ../sphere/rect { Rect }
import ../sphere/vector { Vector }

// The widths of A to Z and of a to z in Times Bold Italic, in thousandths of the font's size.
const capitals = [
  667, 667, 667, 722, 667, 667, 722, 778, 389, 500, 667, 611, 889, 722, 722, 611, 722, 667, 556,
  611, 722, 667, 889, 667, 611, 611,
]

const small_letters = [
  500, 500, 444, 500, 444, 333, 500, 556, 278, 278, 500, 278, 778, 556, 500, 500, 500, 389, 389,
  278, 556, 444, 667, 500, 444, 389,
]

pub fn letter_size(lens: Lens) -> F64 { (lens.radius * 0.052).clamp(12.0, 22.0) }

pub fn width_of(name: Str, lens: Lens) -> F64 {
  thousandths = name.bytes.sum(letter => if letter < 'a' {
    capitals[letter - 'A']
  } else {
    small_letters[letter - 'a']
  })

  letter_size(lens) * F64(thousandths) / 1000.0
}

// A name with its halo. It's at its fragment's center, or a little farther in near the map's edge.
pub fn usual_box(name: Str, center: Vector, lens: Lens) -> Rect {
  (width, size) = (width_of(name, lens) + 4.0, letter_size(lens))
  spot = lens.spot_for_word(center, width, size)
  Rect.around(spot.x, spot.y, width, size + 3.0)
}
