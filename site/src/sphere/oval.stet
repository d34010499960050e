// Hammer's equal-area map. Its places are given as the viewer sees them, so `front` is in the
// middle. The edge is the half circle from the top to the bottom round the back, shown twice.
import math
import ./rotation { is_on_globe }
import ./vector { Vector }

// Each runs from -1 to 1 over the oval, so the oval is a circle in these terms.
pub data MapPoint { across: F64, up: F64 }

// How far it is from the middle, where 1 is the edge.
pub fn MapPoint.reach(self) -> F64 { (@across * @across + @up * @up).sqrt() }

// The point, or the one on its way to the middle that has only this reach.
pub fn MapPoint.within(self, reach: F64) -> MapPoint {
  if @reach() <= reach { return self }
  MapPoint { across: @across * reach / @reach(), up: @up * reach / @reach() }
}

// Halving its longitude brings a place to the front half, which Lambert's projection then flattens.
pub fn point_of(place: Vector) -> MapPoint { flattened(halved(place)) }

// No place falls off the map.
pub proof fn every_place_is_in_the_oval(place: Vector) {
  require is_on_globe(place)

  spec point = point_of(place)
  claim point.across * point.across + point.up * point.up <= 1.0 + 1e-9

  halving_stays_on_the_front(place)
}

spec fn is_on_front(half: Vector) -> Bool {
  half.x.abs() <= 1.1
    and half.y.abs() <= 1.1
    and 0.0 <= half.z <= 1.1
    and half.dot(half) <= 1.0 + 1e-10
}

proof fn halving_stays_on_the_front(place: Vector) {
  require is_on_globe(place)
  claim is_on_front(halved(place))

  spec girth = (place.x * place.x + place.z * place.z).sqrt()
  prove 0.0 <= girth <= 1.001
  prove girth * girth >= place.z * place.z - 1e-14
  prove girth * (girth - place.z) >= -1e-13
  prove girth * (girth + place.z) >= -1e-13
}

fn halved(place: Vector) -> Vector {
  girth = (place.x * place.x + place.z * place.z).sqrt()
  aside = (girth * (girth - place.z) / 2.0).abs().sqrt()
  Vector {
    x: if place.x < 0.0 { -aside } else { aside },
    y: place.y,
    z: (girth * (girth + place.z) / 2.0).abs().sqrt(),
  }
}

fn flattened(half: Vector) -> MapPoint {
  scale = (1.0 + half.z).sqrt()
  MapPoint { across: half.x / scale, up: half.y / scale }
}

// For a place that's within about this distance of the edge, its point just outside the other side.
pub fn beyond_edge(place: Vector, distance: F64) -> MapPoint? {
  half = halved(place)
  if place.z >= 0.0 or half.z > 2.0 * distance { return none }
  flattened(Vector { x: -half.x, y: half.y, z: -half.z })
}

// The place at a point, or on the edge for a point that's outside.
pub fn place_at(point: MapPoint) -> Vector {
  square = point.across * point.across + point.up * point.up
  scale = if square < 1.0 { (2.0 - square).sqrt() } else { 1.0 / square.sqrt() }
  (x, y, z) = (point.across * scale, point.up * scale, max(1.0 - square, 0.0))
  girth = (x * x + z * z).sqrt()
  if girth < 1e-12 { return Vector { y } }
  Vector { x: 2.0 * x * z / girth, y, z: (z * z - x * x) / girth }
}

// The axis to turn a place about, by this angle, for it to land straight up, down or across the
// map. The map bends that way, so this walks along it, as far as the angle or the edge.
pub fn axis_along(place: Vector, across: F64, up: F64, angle: F64) -> Vector {
  require across != 0.0 or up != 0.0

  var point = point_of(place).within(0.999)
  from = place_at(point)
  loop {
    point = MapPoint { across: point.across + across * 0.0005, up: point.up + up * 0.0005 }
    to = place_at(point)
    if not (point.reach() < 1.0 and from.angle_to(to) < angle) { return from.axis_toward(to) }
  }
}

// A line through some places, cut wherever it crosses the edge. There one part ends on one side of
// the oval, and the next begins on the other.
pub fn parts(places: [Vector]) -> List<List<MapPoint>> {
  var found: List<List<MapPoint>> = [[point_of(places.first() else return [])]]
  for i in 1..places.size { add_step(edit found, places[i - 1], places[i]) }

  found
}

fn add_step(edit found: List<List<MapPoint>>, from: Vector, to: Vector) {
  if is_bent(from, to) {
    middle = from.toward(to, 0.5)
    add_step(edit found, from, middle)
    return add_step(edit found, middle, to)
  }

  if (from.x < 0.0) != (to.x < 0.0) {
    crossing = from.toward(to, from.x / (from.x - to.x))
    if crossing.z < 0.0 {
      across = if from.x < 0.0 { crossing.z } else { -crossing.z }
      found[found.size - 1].push(MapPoint { across, up: crossing.y })
      found.push([MapPoint { across: -across, up: crossing.y }])
    }
  }

  found[found.size - 1].push(point_of(to))
}

// The map bends a straight step, and more sharply the nearer it is to the very top or bottom.
fn is_bent(from: Vector, to: Vector) -> Bool {
  step = to - from
  (10.0 * step.dot(step)).powi(2) > 0.01 * max(1.0 - max(from.y * from.y, to.y * to.y), 1e-6)
}

// This is far enough out that no stroke along it reaches back into the oval.
const detour = 1.25

// An outline as one polygon, to be clipped to the oval. Between its parts it goes round the
// outside, by the top or the bottom. Whichever of those it avoids is left unfilled, so it goes by
// the one that the land is nearer to, which is the only one that the land could cover.
pub fn polygon(outline: [Vector]) -> List<MapPoint> {
  closed = parts(outline + [outline.first() else return []])
  if closed.size == 1 { return closed[0] }
  over = detour.copysign(math.sum_of(outline, place => place.y))
  var corners = closed[0]
  for part in closed[1..] {
    (across, up) = (part[0].across * detour, part[0].up * detour)
    side = detour.copysign(across)
    corners.extend([
      MapPoint { across: -across, up },
      MapPoint { across: -side, up },
      MapPoint { across: -side, up: over },
      MapPoint { across: side, up: over },
      MapPoint { across: side, up },
      MapPoint { across, up },
    ])

    corners.extend(part)
  }

  corners
}
