// Clues overlap, and one may be painted over another. This decides where each one counts, and sees
// to it that it can be recognized there, by a peak or by a symbol on its own color.
import ../sphere/outline { encloses }
import ../sphere/rotation { Rotation }
import ../sphere/vector { Vector }
import ./clue { Clue, Deposit, Mark, mark_reach }
import ./planet { Fragment }

// About as far from its fragment's center as a name reaches, at full zoom.
const name_reach = 0.07

// A mark is known by its heart, which goes half as far as it reaches, so it can spare its rim.
const heart_reach = mark_reach / 2.0

// A mark's lines go out to about 0.85 of its size. A ring at this share of its size halves that
// area, so the ring can stand for the whole mark.
const ring_radius = 0.6

// A clue on a fragment, and the marks that could show it there, best first.
data Showing { own: Size, fragment: Size, marks: List<Mark> }

// A clue counts on a fragment if one of its marks can be shown there. Where none is clear of the
// other clues, one is raised over them, unless it would spoil a mark that's raised already.
pub fn settle(deposits: [Deposit], fragments: [Fragment]) -> List<Clue> {
  var clues = deposits.map(laid => Clue {
    evidence: laid.evidence,
    outline: laid.outline,
    marks: laid.marks,
    counts_on: [],
    raised: [],
  })

  for Showing { own, fragment, marks } in showings(deposits, fragments) {
    raised = rivals(deposits, own).flat_map(rival => clues[rival].raised)
    free = marks.filter(mark => not raised.any(high => spoil(high, mark)))
    chosen = free.min_by(mark => raised.any(high => touch(high, mark))) else continue
    clues[own].counts_on.push(fragment)
    if not is_clear(deposits, own, chosen) { clues[own].raised.push(chosen) }
  }

  for edit settled in clues { settled.counts_on.sort() }

  clues
}

// Those with the least choice come first.
fn showings(deposits: [Deposit], fragments: [Fragment]) -> List<Showing> {
  var found = List<Showing>()
  for own in 0..deposits.size {
    for fragment, land in fragments {
      marks = candidates(deposits, own, land)
      if not marks.is_empty() { found.push(Showing { own, fragment, marks }) }
    }
  }

  found.sorted_by(showing => showing.marks.size)
}

fn rivals(deposits: [Deposit], own: Size) -> List<Size> {
  List.filled_by(deposits.size, i => Size(i)).filter(i => i != own)
}

// What's wrong with a mark as the one to show. Each field counts only if those above it are tied.
data Flaws is Ordered {
  is_mostly_at_sea: Bool,
  is_under_name: Bool,
  is_overlapped: Bool,
  share_at_sea: F64,
}

// A symbol that the coast cuts is still known by its bed, but less than half a peak is a speck.
fn candidates(deposits: [Deposit], own: Size, fragment: Fragment) -> List<Mark> {
  coast = fragment.worn_coast()
  judged = deposits[own].marks.filter(mark => encloses(coast, mark.at)).filter_map(mark => {
    share_at_sea = 1.0 - share_on_land(mark, coast)
    is_mostly_at_sea = share_at_sea > 0.5
    if is_mostly_at_sea and deposits[own].evidence.kind == :mountains { return none }
    flaws = Flaws {
      is_mostly_at_sea,
      is_under_name: mark.at.angle_to(fragment.center) < name_reach,
      is_overlapped: not is_clear(deposits, own, mark),
      share_at_sea,
    }

    some((mark, flaws))
  })

  judged.sorted_by(((_, flaws)) => flaws).map(((mark, _)) => mark)
}

fn share_on_land(mark: Mark, coast: [Vector]) -> F64 {
  if not comes_near(coast, mark) { return 1.0 }
  aside = Rotation.about(mark.at.tangent(), ring_radius * mark.size).apply(mark.at)
  ring = List.filled_by(12, i => Rotation.about(mark.at, F64(i * 30).to_radians()).apply(aside))
  F64(ring.count(place => encloses(coast, place))) / 12.0
}

fn comes_near(line: [Vector], mark: Mark) -> Bool {
  nearest = mark.size.cos()
  line.any(corner => corner.dot(mark.at) > nearest)
}

// Whether no other clue's bed or mark reaches it.
fn is_clear(deposits: [Deposit], own: Size, mark: Mark) -> Bool {
  not rivals(deposits, own).any(rival => {
    Deposit { outline, marks, .. } = deposits[rival]
    marks.any(other => touch(other, mark))
      or comes_near(outline, mark)
      or encloses(outline, mark.at)
  })
}

fn touch(first: Mark, second: Mark) -> Bool {
  first.at.dot(second.at) > ((first.size + second.size) * mark_reach).cos()
}

// Whether the larger of two marks would reach the heart of the smaller.
fn spoil(first: Mark, second: Mark) -> Bool {
  first.at.angle_to(second.at)
    < max(first.size, second.size) * mark_reach + min(first.size, second.size) * heart_reach
}
