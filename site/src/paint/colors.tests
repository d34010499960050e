// Compares colors that are read from the canvas.
import test_tabs { TestColor }
import ../sphere/vector { Vector }

// A color's red, green and blue, as a point in space.
pub fn rgb(hex: Str) -> Vector {
  [x, y, z] = [1, 3, 5].map(at => F64(hex[at..at + 2].parse_digits(16) else panic("not a color")))
    else panic("not three parts")
  Vector { x, y, z }
}

pub fn distance(color: TestColor, expected: Vector) -> F64 {
  (Vector { x: F64(color.r), y: F64(color.g), z: F64(color.b) } - expected).length()
}

pub fn brightness(color: TestColor) -> Int { color.r + color.g + color.b }

pub fn darkest(walk: [Int]) -> Int { walk.min() else panic("no pixels") }
