import random
import ../planet/plane { uniform }
import ../sphere/rotation { Rotation }
import ../sphere/samples { Place, Turn, place }

test "a join forgives 5° of gap and 14° of twist, wherever it's made" (at: Place, anywhere: Turn) {
  seam = Seam { first: 0, second: 1, middle: at.vector() }
  sideways = seam.middle.tangent()
  for (axis, degrees, fits) in [
    (sideways, 0.0, true),
    (sideways, 5.0, true),
    (sideways, -6.0, false),
    (sideways, 180.0, false),
    (seam.middle, -14.0, true),
    (seam.middle, 16.0, false),
    (seam.middle, 180.0, false),
    (seam.middle, 360.0, true),
  ] {
    still = anywhere.rotation()
    moved = Rotation.about(axis, degrees.to_radians()).then(still)
    expect seam.fits(still, moved) == fits
    expect seam.fits(moved, still) == fits
  }
}

test "moving both fragments alike changes no verdict" (at: Place, a: Turn, b: Turn, both: Turn) {
  seam = Seam { first: 0, second: 1, middle: at.vector() }
  (first, second, shift) = (a.rotation(), b.rotation(), both.rotation())
  expect seam.fits(first.then(shift), second.then(shift)) == seam.fits(first, second)
}

// Two poses that are drawn apart hardly ever come near fitting, so these start from a match.
test "near misses are judged by their angles" (at: Place, anywhere: Turn, seed: u32) {
  seam = Seam { first: 0, second: 1, middle: at.vector() }
  still = anywhere.rotation()
  var rng = random.new(seed)
  for _ in 0..50 {
    twist = uniform(edit rng, 0.0, 0.3)
    slip = Rotation.about(place(rng.below(181) - 90, rng.below(360)), twist)
    gap = slip.apply(seam.middle).angle_to(seam.middle)
    expect seam.fits(slip.then(still), still) == (gap <= 0.1 and twist <= 0.26)
  }
}
