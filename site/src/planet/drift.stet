// The journey of each fragment from the ancient landmass to its present place.
import math { tau }
import random { Rng }
import ../sphere/outline { thinned }
import ../sphere/rotation { Rotation }
import ../sphere/vector { Vector, up }
import ./plane { uniform }
import ./planet { Fragment }

// The two ends of the landmass go opposite ways round the equator, and stop this far apart.
const far_side_gap = 1.6
const spread_north = 0.65
const common_drift_east = 0.5

const tries = 14
const narrowest_sea = 0.14

// A fragment first moves straight away from the others, and wanders and spins once it has room.
pub type Drift {
  start: Vector,
  east: F64,
  wander_east: F64 = 0.0,
  wander_north: F64 = 0.0,
  spin: F64 = 0.0,
}

// `time` runs from 0 at the breakup to 1 today.
pub fn Drift.pose(self, time: F64) -> Rotation {
  late = time * time
  north = @start.latitude() * spread_north * time + @wander_north * late
  east = @east * time + @wander_east * late
  Rotation.about(@start, @spin * late)
    .then(Rotation.about(@start.cross(up), north))
    .then(Rotation.about(up, east))
}

// Each fragment takes the first random journey that keeps it clear of the rest, or else the plain
// one. Returns none if that still leaves two of them too close today.
pub fn plan(edit rng: Rng, fragments: [Fragment]) -> List<Drift>? {
  var drifts = spreading(fragments.map(fragment => fragment.center))
  for own in 0..fragments.size {
    plain = drifts[own]
    for attempt in 0..tries {
      drifts[own] = wandering(edit rng, plain, 1.0 - F64(attempt) / F64(tries))
      if [1.0, 0.7, 0.4].all(time => is_clear(fragments, drifts, own, time)) { break }
      drifts[own] = plain
    }
  }

  for own in 0..fragments.size {
    if not is_clear(fragments, drifts, own, 1.0) { return none }
  }

  drifts
}

fn spreading(starts: [Vector]) -> List<Drift> {
  longitudes = starts.map(start => start.longitude())
  (some(west), some(east)) = (longitudes.min(), longitudes.max()) else return []
  stretch = (tau - far_side_gap) / (east - west) - 1.0
  starts.map(start => Drift { start, east: start.longitude() * stretch + common_drift_east })
}

fn wandering(edit rng: Rng, plain: Drift, boldness: F64) -> Drift {
  direction = if rng.chance(0.5) { 1.0 } else { -1.0 }
  Drift {
    ..plain,
    wander_east: uniform(edit rng, -0.4, 0.4) * boldness,
    wander_north: uniform(edit rng, -0.5, 0.8) * plain.start.latitude() * boldness,
    spin: uniform(edit rng, 0.5, 1.6) * direction * boldness,
  }
}

fn is_clear(fragments: [Fragment], drifts: [Drift], own: Size, time: F64) -> Bool {
  ours = landmarks(fragments[own], drifts[own].pose(time))
  closest = (narrowest_sea * time).cos()
  for other, fragment in fragments {
    if other == own { continue }
    theirs = landmarks(fragment, drifts[other].pose(time))
    if ours.any(a => theirs.any(b => a.dot(b) > closest)) { return false }
  }

  true
}

// A sample of the coast is enough to tell whether two fragments are close.
fn landmarks(fragment: Fragment, pose: Rotation) -> List<Vector> {
  thinned(fragment.worn_coast(), 8).map(place => pose.apply(place))
}
