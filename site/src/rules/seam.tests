import ../sphere/rotation { Rotation }
import ../sphere/samples { Place, Turn }

test "a join forgives 5° of gap and 14° of twist, wherever it's made" (at: Place, anywhere: Turn) {
  seam = Seam { first: 0, second: 1, middle: at.vector() }
  sideways = seam.middle.tangent()
  for (axis, degrees, fits) in [
    (sideways, 0.0, true),
    (sideways, 5.0, true),
    (sideways, -6.0, false),
    (sideways, 180.0, false),
    (seam.middle, -14.0, true),
    (seam.middle, 16.0, false),
    (seam.middle, 180.0, false),
    (seam.middle, 360.0, true),
  ] {
    still = anywhere.rotation()
    moved = Rotation.about(axis, degrees.to_radians()).then(still)
    expect seam.fits(still, moved) == fits
    expect seam.fits(moved, still) == fits
  }
}

test "moving both fragments alike changes no verdict" (at: Place, a: Turn, b: Turn, both: Turn) {
  seam = Seam { first: 0, second: 1, middle: at.vector() }
  (first, second, shift) = (a.rotation(), b.rotation(), both.rotation())
  expect seam.fits(first.then(shift), second.then(shift)) == seam.fits(first, second)
}
