// Closed outlines on the globe, each of which is smaller than a hemisphere.
import math { pi }
import ./vector { Vector }

pub fn middle(places: [Vector]) -> Vector {
  var sum = Vector {}
  for place in places { sum += place }

  sum.unit()
}

// Someone inside an outline makes a full turn while watching a walk around it. So does someone on
// the opposite side of the globe, so a place that's farther off than every corner is ruled out
// first.
pub fn encloses(outline: [Vector], place: Vector) -> Bool {
  var last = outline.last() else return false
  center = middle(outline)
  if outline.all(corner => corner.dot(center) > place.dot(center)) { return false }

  var turned = 0.0
  for next in outline {
    turned += place.turn_between(last, next)
    last = next
  }

  turned.abs() > pi
}

// Keeps one place in every `step`.
pub fn thinned(outline: [Vector], step: Size) -> List<Vector> {
  List.filled_by(outline.size / step, i => outline[i * step])
}
