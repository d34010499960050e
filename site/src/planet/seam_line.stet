// The line that shows where two fragments are locked together.
import ../sphere/outline { encloses }
import ./clue { Clue }
import ./coast { CoastPoint }

// One unbroken stretch of it. `corners` are positions in a fragment's coast.
pub data SeamLine { neighbor: Size, corners: List<Size> }

// A seam's line belongs to the later of its two fragments, which is drawn over the other. It breaks
// at each clue, so that the clue is seen to carry on.
pub fn on_coast(own: Size, coast: [CoastPoint], clues: [Clue]) -> List<SeamLine> {
  var lines = List<SeamLine>()
  for i, point in coast {
    (neighbor, next) = (point.neighbor else continue, (i + 1) % coast.size)
    if neighbor > own or is_on_clue(clues, point) or is_on_clue(clues, coast[next]) { continue }
    if lines.last() is some(line) and line.neighbor == neighbor and line.corners.last() == i {
      lines[lines.size - 1].corners.push(next)
    } else {
      lines.push(SeamLine { neighbor, corners: [i, next] })
    }
  }

  lines
}

fn is_on_clue(clues: [Clue], point: CoastPoint) -> Bool {
  clues.any(clue => encloses(clue.outline, point.ancient))
}
