// Finds the parts of a planet that a test speaks of. Each panics if the planet has no such part.
import ../rules/seam { Seam }
import ./clue { Clue }
import ./evidence { Evidence }
import ./planet { Planet }

pub fn fragment_named(world: Planet, name: Str) -> Size {
  world.fragments.find_where(fragment => fragment.name == name)
    else panic("no fragment has that name")
}

// The lower-numbered fragment comes first.
pub fn seam_between(world: Planet, first: Size, second: Size) -> Seam {
  world.seams.first_where(seam => seam.first == first and seam.second == second)
    else panic("they never touched")
}

pub fn clue_of(world: Planet, evidence: Evidence) -> Clue {
  world.clues.first_where(clue => clue.evidence == evidence) else panic("it has no such clue")
}
