// A ring round some land, with knobs by which to spin it.
import math { tau }
import ./lens { Lens }
import ./outline
import ./rotation { Rotation }
import ./vector { Vector }

// A larger ring would have its knobs too near the horizon to use.
const largest_radius = 0.9

// A knob's radius as it's drawn, and with the margin that makes it easier to press.
pub const knob_pixels = 12.5
const knob_reach_pixels = 20.0

pub data Dial { center: Vector, radius: F64 }

pub fn Dial.around(land: [Vector]) -> Dial {
  center = outline.middle(land)
  farthest = land.min_by(place => place.dot(center)) else center
  Dial { center, radius: min(center.angle_to(farthest) + 0.04, largest_radius) }
}

// Evenly spaced places on the ring.
pub fn Dial.ring(self, count: Size) -> List<Vector> {
  first = Rotation.about(@center.tangent(), @radius).apply(@center)
  List.filled_by(count, i => Rotation.about(@center, tau * F64(i) / F64(count)).apply(first))
}

pub fn Dial.knobs_in_view(self, lens: Lens) -> List<Vector> {
  @ring(3).filter(knob => lens.spot(knob).depth > 0.1)
}

pub fn Dial.has_knob_at(self, lens: Lens, x: F64, y: F64, has_margin: Bool) -> Bool {
  reach = if has_margin { knob_reach_pixels } else { knob_pixels }
  @knobs_in_view(lens).any(knob => {
    spot = lens.spot(knob)
    (spot.x - x).hypot(spot.y - y) <= reach
  })
}
