// Draws the continents.
import browser
import ../planet/clue { Clue }
import ../planet/planet { Fragment }
import ../sphere/lens { Lens }
import ./clues
import ./paths { Pen, fill, stroke }

const regained_land = "#d9cfa4"
const lowland = "#adbf88"
const upland_colors: List<Text> = ["#bdc792", "#ccce9d", "#dad5aa"]

// A fragment in this frame. Its lens carries its pose, and `shore` is the path of its coast.
// Wide strokes follow `rough_shore`, which has fewer corners and is much quicker.
pub data Piece {
  fragment: read Fragment,
  clues: [Clue],
  lens: Lens,
  shore: Path2D,
  rough_shore: Path2D,
  seams: Path2D,
}

fn Piece.has_part_of(self, whole: Clue) -> Bool {
  @clues.any(part => part.evidence == whole.evidence)
}

pub table Rim | color: Str | width: F64 {
  plain       | "#24382f"  | 3.0
  selected    | "#fffaf0"  | 5.0
  fitting     | "#ffc53d"  | 9.0
}

// Each layer is finished for the whole group before the next, so that no coast shows along a seam.
pub fn group(pen: Pen, pieces: [Piece], rim: Rim, whole_clues: [Clue]) {
  for piece in pieces { stroke(pen, piece.shore, rim.color, rim.width) }
  if pieces.size > 1 and pieces.all(piece => piece.lens == pieces[0].lens) {
    ground(pen, pieces, whole_clues.filter(clue => pieces.any(piece => piece.has_part_of(clue))))
  } else {
    for i, piece in pieces { ground(pen, pieces[i..i + 1], piece.clues) }
  }
}

pub fn shallows(pen: Pen, piece: Piece) {
  stroke(pen, piece.rough_shore, "rgb(110 205 215 / 0.14)", piece.lens.radius * 0.07)
  stroke(pen, piece.rough_shore, "rgb(150 225 220 / 0.26)", piece.lens.radius * 0.03)
}

// Pieces that have one pose get their clues in one go, or a hairline would cross those at a seam.
fn ground(pen: Pen, pieces: [Piece], evidence: [Clue]) {
  (lens, land) = (pieces[0].lens, Path2D())
  for piece in pieces {
    fill(pen, piece.shore, regained_land)
    stroke(pen, piece.shore, regained_land, 0.8)  // This covers the hairline between two pieces.
    scenery(pen, lens, piece.fragment)
    stroke(pen, piece.seams, "{Rim.plain.color}80", 1.0)
    land.add_path(piece.shore)
  }

  pen.save()
  pen.clip(land, :nonzero)
  for clue in evidence { clues.bed(pen, lens, clue) }
  for clue in evidence { clues.marks(pen, lens, clue.evidence, clue.marks) }
  for clue in evidence {
    clues.marks(pen, lens, clue.evidence, clue.raised, is_raised: true)
  }

  pen.restore()
}

fn scenery(pen: Pen, lens: Lens, fragment: Fragment) {
  today = paths.shape(lens, fragment.worn_coast())
  fill(pen, today, lowland)
  pen.save()
  pen.clip(today, :nonzero)
  for i, contour in fragment.terrain.uplands {
    fill(pen, paths.shape(lens, contour), upland_colors[i])
  }

  for river in fragment.terrain.rivers { stroke(pen, paths.line(lens, river), "#4f93a8b0", 1.1) }
  pen.restore()
}
