// The ancient landmass is designed on a flat sheet, and then wrapped onto the globe.
import random { Rng }

pub data Point { x: F64 = 0.0, y: F64 = 0.0 }
pub Point is vector

pub fn Point.heading(angle: F64) -> Point { Point { x: angle.cos(), y: angle.sin() } }
pub fn Point.dot(self, other: Point) -> F64 { @x * other.x + @y * other.y }
pub fn Point.length(self) -> F64 { @dot(self).sqrt() }
pub fn Point.unit(self) -> Point { self / max(@length(), 1e-12) }
pub fn Point.turned_left(self) -> Point { Point { x: -@y, y: @x } }
pub fn Point.toward(self, other: Point, share: F64) -> Point { self + (other - self) * share }

// Points at most `step` apart, from `from` up to but not including `to`.
pub fn steps(from: Point, to: Point, step: F64) -> List<Point> {
  count = ((to - from).length() / step).ceil().to_int_clamped(1)
  List.filled_by(count, i => from.toward(to, F64(i) / F64(count)))
}

pub fn uniform(edit rng: Rng, low: F64, high: F64) -> F64 { low + (high - low) * rng.float() }

// A smooth curve through each stop of a path, as points that are about `spacing` apart.
pub fn curve(path: [Point], spacing: F64) -> List<Point> {
  var smooth = straightened(path)
  for _ in 0..3 { smooth = cut_corners(smooth) }

  var points: List<Point> = [path[0]]
  for i in 1..smooth.size {
    for point in steps(smooth[i - 1], smooth[i], spacing / 10.0) {
      if (point - points[points.size - 1]).length() >= spacing { points.push(point) }
    }
  }

  points
}

// Puts a straight stretch through each stop, so that the bends come between them.
fn straightened(path: [Point]) -> List<Point> {
  var points: List<Point> = [path[0]]
  for i in 1..path.size - 1 {
    (behind, ahead) = (path[i] - path[i - 1], path[i + 1] - path[i])
    heading = (behind.unit() + ahead.unit()).unit()
    points.push(path[i] - heading * (behind.length() * 0.4))
    points.push(path[i] + heading * (ahead.length() * 0.4))
  }

  points + [path[path.size - 1]]
}

fn cut_corners(path: [Point]) -> List<Point> {
  var cut: List<Point> = [path[0]]
  for i in 1..path.size {
    cut.extend([path[i - 1].toward(path[i], 0.25), path[i - 1].toward(path[i], 0.75)])
  }

  cut + [path[path.size - 1]]
}
