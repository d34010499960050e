// Clues cross, and one may be painted over another. This sees to it that each can still be
// recognized on every fragment where it counts, by a peak or by a symbol on its own color.
import ../sphere/outline { encloses }
import ../sphere/rotation { Rotation }
import ../sphere/vector { Vector }
import ./clue { Clue, Mark, mark_reach }
import ./planet { Fragment }

// About as far from its fragment's center as a name reaches, at full zoom.
const name_reach = 0.07

// A clue on a fragment, and the marks that could show it there, best first.
data Showing { own: Size, fragment: Size, marks: List<Mark> }

// Where a clue has no mark that's clear of the others, one is raised over them. Where none can be,
// it no longer counts.
pub fn untangled(clues: [Clue], fragments: [Fragment]) -> List<Clue> {
  var showings = List<Showing>()
  for own, whole in clues {
    for fragment in whole.marked_on {
      showings.push(Showing { own, fragment, marks: candidates(clues, own, fragments[fragment]) })
    }
  }

  // Those with the least choice go first.
  var settled: List<Clue> = clues
  for Showing { own, fragment, marks } in showings.sorted_by(showing => showing.marks.size) {
    raised = rivals(clues, own).flat_map(rival => settled[rival].raised)
    free = marks.filter(mark => not raised.any(high => spoil(high, mark)))
    match free.min_by(mark => raised.any(high => touch(high, mark))) {
      none => settled[own].marked_on.retain(other => other != fragment)
      some(mark) => if not is_clear(clues, own, mark) { settled[own].raised.push(mark) }
    }
  }

  settled
}

fn rivals(clues: [Clue], own: Size) -> List<Size> {
  List.filled_by(clues.size, i => Size(i)).filter(i => i != own)
}

// A symbol that the coast cuts is still known by its bed, but less than half a peak is a speck.
fn candidates(clues: [Clue], own: Size, fragment: Fragment) -> List<Mark> {
  coast = fragment.worn_coast()
  ranked = clues[own].marks.filter(mark => encloses(coast, mark.at)).filter_map(mark => {
    share = share_on_land(mark, coast)
    if share < 0.5 and clues[own].evidence.kind == :mountains { return none }
    is_under_name = mark.at.angle_to(fragment.center) < name_reach
    some((mark, (share < 0.5, is_under_name, not is_clear(clues, own, mark), -share)))
  })

  ranked.sorted_by(((_, rank)) => rank).map(((mark, _)) => mark)
}

fn share_on_land(mark: Mark, coast: [Vector]) -> F64 {
  if not comes_near(coast, mark) { return 1.0 }
  aside = Rotation.about(mark.at.tangent(), 0.6 * mark.size).apply(mark.at)
  ring = List.filled_by(12, i => Rotation.about(mark.at, F64(i * 30).to_radians()).apply(aside))
  F64(ring.count(place => encloses(coast, place))) / 12.0
}

fn comes_near(line: [Vector], mark: Mark) -> Bool {
  nearest = mark.size.cos()
  line.any(corner => corner.dot(mark.at) > nearest)
}

// Whether no other clue's bed or mark reaches it.
fn is_clear(clues: [Clue], own: Size, mark: Mark) -> Bool {
  not rivals(clues, own).any(rival => {
    Clue { outline, marks, .. } = clues[rival]
    marks.any(other => touch(other, mark))
      or comes_near(outline, mark)
      or encloses(outline, mark.at)
  })
}

fn touch(first: Mark, second: Mark) -> Bool {
  first.at.dot(second.at) > ((first.size + second.size) * mark_reach).cos()
}

// Whether the larger of two marks would hide more than the rim of the smaller.
fn spoil(first: Mark, second: Mark) -> Bool {
  first.at.angle_to(second.at)
    < max(first.size, second.size) * mark_reach + min(first.size, second.size) * 0.55
}
