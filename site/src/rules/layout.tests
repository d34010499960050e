// Says how a test's land is to lie, and writes the save that has it so.
import ../planet/planet { Recipe }
import ../sphere/rotation { Rotation }
import ../sphere/samples { east }
import ./progress { Placed, Pose, Progress }

// One loose fragment, or several that are joined.
pub data Landmass { members: List<Size>, pose: Rotation, is_pinned: Bool = false }

pub fn posed(pose: Rotation, members: [Size]) -> Landmass { Landmass { members, pose } }

// It lies as it once did, but carried this many degrees east.
pub fn at(degrees: Int, members: [Size]) -> Landmass { posed(east(F64(degrees)), members) }

pub fn Landmass.pinned(self) -> Landmass { Landmass { ..self, is_pinned: true } }

// A fragment that's in none of the landmasses lies loose, at its pose in `rest`.
pub fn save_of(recipe: Recipe, land: [Landmass], rest: [Rotation]) -> Progress {
  fragments = List.filled_by(rest.size, fragment => {
    match land.first_where(landmass => landmass.members.has(fragment)) {
      some(own) => placed(own.pose, own.members[0], own.is_pinned)
      none => placed(rest[fragment], fragment, false)
    }
  })

  Progress { recipe, fragments }
}

pub fn placed(pose: Rotation, group: Int, is_pinned: Bool) -> Placed {
  Placed { pose: Pose { w: pose.w, x: pose.x, y: pose.y, z: pose.z }, group, is_pinned }
}
