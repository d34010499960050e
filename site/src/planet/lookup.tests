// Finds the parts of a planet that a test speaks of.
import ../rules/seam { Seam }
import ../sphere/outline { encloses }
import ./clue { Clue }
import ./evidence { Evidence }
import ./planet { Planet }

pub fn fragment_named(world: Planet, name: Str) -> Size {
  world.fragments.find_where(fragment => fragment.name == name)
    else panic("no fragment has that name")
}

// The lower-numbered fragment comes first.
pub fn seam_between(world: Planet, first: Size, second: Size) -> Seam {
  world.seams.first_where(seam => seam.first == first and seam.second == second)
    else panic("they never touched")
}

pub fn clue_of(world: Planet, evidence: Evidence) -> Clue {
  world.clues.first_where(clue => clue.evidence == evidence) else panic("it has no such clue")
}

// The fragments that show any of a clue's edge today, even where that's too little for it to count.
pub fn fragments_showing(world: Planet, clue: Clue) -> List<Size> {
  List.filled_by(world.fragments.size, i => Size(i)).filter(i => {
    coast = world.fragments[i].worn_coast()
    clue.outline.any(place => encloses(coast, place))
  })
}
