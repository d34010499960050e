import ../sphere/rotation { Rotation, is_on_globe }
import ../sphere/vector { Vector }

// Worn coasts leave a gap when they're placed correctly, and people tend to close it. So a join
// has to forgive about that much.
const widest_gap = 0.1
const widest_twist = 0.26

// Angles are compared by their cosines, which a proof can follow.
const gap_cosine = widest_gap.cos()
const half_twist_cosine = (widest_twist / 2.0).cos()

// The line along which two fragments were once joined. `middle` is a place on the ancient landmass.
pub data Seam { first: Size, second: Size, middle: Vector }

// A pose takes a fragment from its ancient place to where it is now. So two fragments fit exactly
// when they have the same pose, whichever that is, and only the difference is judged.
pub fn Seam.fits(self, first_pose: Rotation, second_pose: Rotation) -> Bool {
  // A gap of 5.5° and a twist of 14.5° are forgiven, but 6° or 15° never is.
  claim if is_within(self, first_pose, second_pose, 0.99539, 0.992) { result }
  claim if result { is_within(self, first_pose, second_pose, 0.99453, 0.99145) }

  first_pose.apply(@middle).dot(second_pose.apply(@middle)) >= gap_cosine
    and first_pose.dot(second_pose).abs() >= half_twist_cosine
}

// The limits are the cosine of the gap at the seam's middle, and that of half the twist.
spec fn is_within(seam: Seam, a: Rotation, b: Rotation, gap: F64, half_twist: F64) -> Bool {
  a.apply(seam.middle).dot(b.apply(seam.middle)) >= gap and a.dot(b).abs() >= half_twist
}

pub proof fn a_perfect_match_fits_anywhere(seam: Seam, pose: Rotation) {
  require is_on_globe(seam.middle)
  claim seam.fits(pose, pose)

  rotation.keeps_size_and_shape(pose, seam.middle, seam.middle)
}

pub proof fn either_side_is_judged_alike(seam: Seam, a: Rotation, b: Rotation) {
  claim seam.fits(a, b) == seam.fits(b, a)
}

// Moving both fragments alike changes no verdict, unless it's so close that rounding decides it.
pub proof fn anywhere_is_judged_alike(
  seam: Seam,
  a: Rotation,
  b: Rotation,
  shift: Rotation,
  to_a: Rotation,
  to_b: Rotation,
) {
  require is_on_globe(seam.middle), identical(to_a, a.then(shift)), identical(to_b, b.then(shift))
  claim seam.fits(to_a, to_b) == seam.fits(a, b) or is_borderline(seam, a, b)

  spec gap = a.apply(seam.middle).dot(b.apply(seam.middle))
  rotation.a_shift_keeps_the_gap(a, b, shift, to_a, to_b, seam.middle)
  rounding_spares_a_margin(gap, to_a.apply(seam.middle).dot(to_b.apply(seam.middle)), gap_cosine)
  rotation.a_shift_keeps_the_twist(a, b, shift, to_a, to_b)
  rounding_spares_a_margin(a.dot(b), to_a.dot(to_b), half_twist_cosine)
}

spec fn is_borderline(seam: Seam, a: Rotation, b: Rotation) -> Bool {
  is_within(seam, a, b, gap_cosine - 1e-8, half_twist_cosine - 1e-8)
    and not is_within(seam, a, b, gap_cosine + 1e-8, half_twist_cosine + 1e-8)
}

proof fn rounding_spares_a_margin(here: F64, there: F64, limit: F64) {
  require 0.5 <= limit <= 1.0, here.abs() <= 5.0, (there - here).abs() <= 1e-9
  claim if here >= limit + 1e-8 { there >= limit }
  claim if there >= limit { here >= limit - 1e-8 }
  claim if here.abs() >= limit + 1e-8 { there.abs() >= limit }
  claim if there.abs() >= limit { here.abs() >= limit - 1e-8 }
}

// However the judging is done, it must never accept land of which any part is 15° out of place.
pub proof fn nothing_far_fits(seam: Seam, a: Rotation, b: Rotation, place: Vector) {
  require is_on_globe(place)
  claim if seam.fits(a, b) { a.apply(place).dot(b.apply(place)) > 0.966 }

  rotation.the_twist_limits_every_gap(a, b, place)
}
