// Waves, which make straight lines look like geography.
import math { tau }
import random { Rng }
import ../sphere/vector { Vector }
import ./plane { Point, uniform }

data Wave { heading: Point, length: F64, phase: F64 }

fn Wave.at(self, point: Point) -> F64 { (tau * point.dot(@heading) / @length + @phase).sin() }

// Waves that run every way, from the shortest to the longest.
fn spectrum(edit rng: Rng, count: Size, shortest: F64, longest: F64) -> List<Wave> {
  List.filled_by(count, i => Wave {
    // Each is about a third of a turn from the last, so that no direction gets too many.
    heading: Point.heading(F64(i) * 2.0 + uniform(edit rng, 0.0, 1.0)),
    length: shortest * (longest / shortest).pow(F64(i) / F64(count - 1)),
    phase: uniform(edit rng, 0.0, tau),
  })
}

pub type Noise { waves: List<Wave> }

pub fn Noise.new(edit rng: Rng, shortest: F64, longest: F64) -> Noise {
  Noise { waves: spectrum(edit rng, 9, shortest, longest) }
}

// A number from 0 to 1, which varies smoothly from place to place.
pub fn Noise.at(self, point: Point) -> F64 {
  var sum = 0.0, total = 0.0
  for wave in @waves {
    sum += wave.at(point) * wave.length
    total += wave.length
  }

  0.5 + 0.5 * (2.5 * sum / total).tanh()
}

// Crumples the sheet.
pub type Warp { waves: List<Wave> }

pub fn Warp.new(edit rng: Rng) -> Warp { Warp { waves: spectrum(edit rng, 18, 0.04, 1.7) } }

// Each wave slides the sheet along its own crests. That can't fold it or change any area, so cells
// that fitted before still fit.
pub fn Warp.bend(self, point: Point) -> Point {
  var bent = point
  for wave in @waves {
    bent += wave.heading.turned_left() * (wave.at(bent) * min(wave.length * 0.056, 0.07))
  }

  bent
}

pub fn Warp.place(self, point: Point) -> Vector { wrap(@bend(point)) }

// Puts a point of the sheet on the globe, by the inverse of Lambert's equal-area projection.
pub fn wrap(point: Point) -> Vector {
  square = point.dot(point)
  scale = (1.0 - square / 4.0).sqrt()
  Vector { x: point.x * scale, y: point.y * scale, z: 1.0 - square / 2.0 }
}
