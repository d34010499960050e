// Shows the planet on the screen: as a disc, the way it would look from far away, or as a map.
import json { Json }
import math { pi }
import ./oval { MapPoint }
import ./rotation { Rotation }
import ./vector { Vector, up }

// `aspect` is the picture's width over its height, and `height` is in diameters of the planet.
pub table Projection | aspect: F64 | height: F64 {
  globe              | 1.0         | 1.0
  map                | 2.0         | 1.4142135623730951
}

Projection is Json

pub fn Projection.other(self) -> Projection {
  if self == :globe { :map } else { :globe }
}

// `turn` takes a place to where the viewer sees it: x to the right, y up and z toward the eye.
// `radius` is the planet's, in pixels, so it gives the scale in the middle of either picture.
pub data Lens { x: F64, y: F64, radius: F64, turn: Rotation, projection: Projection = :globe }

// A position in pixels. `depth` is 1 in the middle of the disc, 0 at its rim, and negative behind.
// The map hides nothing, so there it's always 1.
pub data Spot { x: F64, y: F64, depth: F64 }

pub fn Lens.half_height(self) -> F64 { @radius * @projection.height }
pub fn Lens.half_width(self) -> F64 { @half_height() * @projection.aspect }

pub fn Lens.spot_of(self, point: MapPoint) -> Spot {
  Spot { x: @x + point.across * @half_width(), y: @y - point.up * @half_height(), depth: 1.0 }
}

fn Lens.point_at(self, x: F64, y: F64) -> MapPoint {
  MapPoint { across: (x - @x) / @half_width(), up: (@y - y) / @half_height() }
}

pub fn Lens.seen(self, places: [Vector]) -> List<Vector> { places.map(place => @turn.apply(place)) }

// A place on the far side is put well outside the disc. So a shape that crosses the horizon can be
// drawn as it is, and clipped to the disc.
pub fn Lens.spot(self, place: Vector) -> Spot {
  seen = @turn.apply(place)
  if @projection == :map { return @spot_of(oval.point_of(seen)) }
  scale = @radius
    * (if seen.z >= 0.0 { 1.0 } else { (1.0 - 6.0 * seen.z) / max(seen.x.hypot(seen.y), 1e-6) })
  Spot { x: @x + seen.x * scale, y: @y - seen.y * scale, depth: seen.z }
}

// Where to center a word of this size. Near the map's edge it's moved in, so that it shows whole.
pub fn Lens.spot_for_word(self, place: Vector, width: F64, height: F64) -> Spot {
  if @projection == :globe { return @spot(place) }
  var point = oval.point_of(@turn.apply(place))
  (aside, above) = (width / 2.0 / @half_width(), height / 2.0 / @half_height())
  while (point.across.abs() + aside).hypot(point.up.abs() + above) > 1.0 and point.reach() > 0.1 {
    point = point.within(point.reach() - 0.002)
  }

  @spot_of(point)
}

// Where the rest of a small picture goes, if the map's edge may cut it.
pub fn Lens.spot_beyond_edge(self, place: Vector, size: F64) -> Spot? {
  if @projection == :globe { return none }
  @spot_of(try oval.beyond_edge(@turn.apply(place), size))
}

pub fn Lens.sees_any(self, places: [Vector]) -> Bool {
  @projection == :map or places.any(place => @turn.apply(place).z >= 0.0)
}

// How far a pixel is from the middle of the picture, where 1 is the rim.
pub fn Lens.reach(self, x: F64, y: F64) -> F64 { @point_at(x, y).reach() }

// The place under a pixel, or the nearest on the rim if the pixel is off the picture.
pub fn Lens.place_at(self, x: F64, y: F64) -> Vector {
  if @projection == :map { return @turn.inverse().apply(oval.place_at(@point_at(x, y))) }
  seen = Vector {
    x: (x - @x) / @radius,
    y: (@y - y) / @radius,
    z: max(1.0 - @reach(x, y).powi(2), 0.0).sqrt(),
  }

  @turn.inverse().apply(seen.unit())
}

// The roll that a hand gives the planet, as it moves by this many pixels to this one. A roll is an
// axis, whose length is how many pixels the planet's surface turns by. The globe rolls like a ball.
// So does the map for a hand that's outside it, but inside, the place under the hand goes with it.
pub fn Lens.roll_of(self, x: F64, y: F64, across: F64, down: F64) -> Vector {
  (start, end) = (@point_at(x - across, y - down), @point_at(x, y))
  if @projection == :globe or max(start.reach(), end.reach()) > 1.0 {
    return Vector { x: down, y: across }
  }

  (from, to) = (oval.place_at(start), oval.place_at(end))
  from.axis_toward(to).unit() * (from.angle_to(to) * @radius)
}

// The axis of the roll that sends the place nearest a pixel toward the middle of the map.
pub fn Lens.inward_axis(self, x: F64, y: F64) -> Vector {
  from = @point_at(x, y).within(1.0)
  oval.place_at(from).axis_toward(oval.place_at(from.within(from.reach() * 0.99))).unit()
}

// A lens for the ancient places of a fragment that has this pose.
pub fn Lens.carrying(self, pose: Rotation) -> Lens { Lens { ..self, turn: pose.then(@turn) } }

pub fn Lens.from_behind(self) -> Lens { Lens { ..self, turn: @turn.then(Rotation.about(up, pi)) } }
