import ../sphere/rotation { Rotation }
import ../sphere/vector { Vector }

// Worn coasts leave a gap when they're placed correctly, and people tend to close it. So a join
// has to forgive about that much.
const widest_gap = 0.1
const widest_twist = 0.26

// The line along which two fragments were once joined. `middle` is a place on the ancient landmass.
pub data Seam { first: Size, second: Size, middle: Vector }

// A pose takes a fragment from its ancient place to where it is now. So two fragments fit exactly
// when they have the same pose, whichever that is, and only the difference is judged.
pub fn Seam.fits(self, first_pose: Rotation, second_pose: Rotation) -> Bool {
  difference = first_pose.then(second_pose.inverse())
  gap = difference.apply(@middle).angle_to(@middle)
  gap <= widest_gap and difference.angle_to(Rotation.identity()) <= widest_twist
}
