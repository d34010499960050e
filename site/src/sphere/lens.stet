// Shows the globe as a disc on the screen, as it would look from far away.
import math { pi }
import ./rotation { Rotation }
import ./vector { Vector, up }

// `turn` takes a place to where the viewer sees it: x to the right, y up and z toward the eye.
pub data Lens { x: F64, y: F64, radius: F64, turn: Rotation }

// A position in pixels. `depth` is 1 in the middle of the disc, 0 at its rim, and negative behind.
pub data Spot { x: F64, y: F64, depth: F64 }

// A place on the far side is put well outside the disc. So a shape that crosses the horizon can be
// drawn as it is, and clipped to the disc.
pub fn Lens.spot(self, place: Vector) -> Spot {
  seen = @turn.apply(place)
  scale = @radius
    * (if seen.z >= 0.0 { 1.0 } else { (1.0 - 6.0 * seen.z) / max(seen.x.hypot(seen.y), 1e-6) })
  Spot { x: @x + seen.x * scale, y: @y - seen.y * scale, depth: seen.z }
}

pub fn Lens.sees_any(self, places: [Vector]) -> Bool {
  places.any(place => @turn.apply(place).z >= 0.0)
}

// How far a pixel is from the middle of the disc, where 1 is the rim.
pub fn Lens.reach(self, x: F64, y: F64) -> F64 { (x - @x).hypot(y - @y) / @radius }

// The place under a pixel, or the nearest on the horizon if the pixel is off the disc.
pub fn Lens.place_at(self, x: F64, y: F64) -> Vector {
  seen = Vector {
    x: (x - @x) / @radius,
    y: (@y - y) / @radius,
    z: max(1.0 - @reach(x, y).powi(2), 0.0).sqrt(),
  }

  @turn.inverse().apply(seen.unit())
}

// A lens for the ancient places of a fragment that has this pose.
pub fn Lens.carrying(self, pose: Rotation) -> Lens { Lens { ..self, turn: pose.then(@turn) } }

pub fn Lens.from_behind(self) -> Lens { Lens { ..self, turn: @turn.then(Rotation.about(up, pi)) } }
