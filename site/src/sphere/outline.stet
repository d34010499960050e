// Closed outlines on the globe, each of which is smaller than a hemisphere.
import math { pi }
import ./vector { Vector }

pub fn middle(places: [Vector]) -> Vector {
  var sum = Vector {}
  for place in places { sum += place }

  sum.unit()
}

// Someone inside an outline makes a full turn while watching a walk around it. So does someone on
// the opposite side of the globe, which has to be ruled out first.
pub fn encloses(outline: [Vector], place: Vector) -> Bool {
  var last = outline.last() else return false
  if middle(outline).dot(place) <= 0.0 { return false }

  var turned = 0.0
  for next in outline {
    turned += place.turn_between(last, next)
    last = next
  }

  turned.abs() > pi
}
