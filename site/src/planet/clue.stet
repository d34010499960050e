// The shape of a belt or a fossil bed. It's laid down whole on the ancient landmass, so its parts
// line up again exactly when the fragments do.
import math { pi }
import random { Rng }
import ../sphere/outline { encloses, thinned }
import ../sphere/vector { Vector }
import ./evidence { Evidence, Kind }
import ./mosaic { Cell }
import ./plane { Point, uniform }
import ./planet { Fragment }
import ./routes { Route }
import ./warp { Noise, Warp, wrap }

const spacing = 0.018
const widest_mark = 0.07

// How far a peak or a symbol reaches from its place, as a share of its size.
pub const mark_reach = 1.1

// A belt or a bed as it's laid down, with no regard to any other. `marks` are its peaks or symbols.
pub data Deposit { evidence: Evidence, outline: List<Vector>, marks: List<Mark> }

// A deposit whose overlaps with the others have been settled. It `counts_on` the fragments where it
// can be recognized today, which leaves out any that shows only a sliver. The marks that are
// `raised` are drawn again, over all the other clues.
pub data Clue {
  evidence: Evidence,
  outline: List<Vector>,
  marks: List<Mark>,
  counts_on: List<Size>,
  raised: List<Mark>,
}

pub data Mark { at: Vector, size: F64 }

// A slice across a clue. `side` reaches from its middle to its left edge.
data Rib { middle: Point, side: Point }

// As a share of a cell's width.
table half_width(kind: Kind) -> F64 {
  :mountains => 0.075
  :rock      => 0.062
  :fossil    => 0.125
}

// Returns none if the sea has taken all of it from one of the fragments on its route.
pub fn lay(
  edit rng: Rng,
  route: Route,
  cells: [Cell],
  warp: Warp,
  fragments: [Fragment],
) -> Deposit? {
  kind = route.evidence.kind
  spine = plane.curve(waypoints(route, cells).map(point => warp.bend(point)), spacing)
  slices = ribs(spine, half_width(kind) * cells[0].width, Noise(edit rng, 0.1, 0.4))
  edge =
    slices.map(rib => rib.middle + rib.side) + slices.reversed().map(rib => rib.middle - rib.side)
  marks = if kind == :mountains { peaks(edit rng, slices) } else { symbols(slices, kind) }

  for crossing in route.crossings {
    for side in [crossing.from, crossing.to] {
      if not keeps_any(fragments[side], marks) { return none }
    }
  }

  Deposit { evidence: route.evidence, outline: edge.map(wrap), marks }
}

// The clue with only those marks that touch a fragment's ancient land, or none if it's all
// elsewhere.
pub fn Clue.part_on(self, fragment: Fragment) -> Clue? {
  rim = thinned(fragment.coast.map(point => point.ancient), 6)
  marks = @marks.filter(mark => is_near(rim, mark.at))
  if marks.is_empty() and not @outline.any(place => is_near(rim, place)) { return none }
  Clue { ..self, marks, raised: @raised.filter(mark => marks.has(mark)) }
}

fn is_near(rim: [Vector], place: Vector) -> Bool {
  rim.any(edge => edge.dot(place) > widest_mark.cos()) or encloses(rim, place)
}

fn keeps_any(fragment: Fragment, marks: [Mark]) -> Bool {
  coast = fragment.worn_coast()
  marks.any(mark => encloses(coast, mark.at))
}

// Each end reaches well inland, but stops short of the fragment's name.
fn waypoints(route: Route, cells: [Cell]) -> List<Point> {
  inland = if route.evidence.kind == :fossil { 0.68 } else { 0.8 }
  (first, last) = (route.crossings[0], route.crossings[route.crossings.size - 1])
  [first.at.toward(cells[first.from].center, inland)]
    + route.crossings.map(crossing => crossing.at)
    + [last.at.toward(cells[last.to].center, inland)]
}

fn ribs(spine: [Point], width: F64, swell: Noise) -> List<Rib> {
  last = spine.size - 1
  List.filled_by(spine.size, i => {
    heading = (spine[min(i + 1, last)] - spine[max(i - 1, 0)]).unit()
    taper = (pi * (F64(i) + 0.3) / (F64(last) + 0.6)).sin().pow(0.4)
    Rib {
      middle: spine[i],
      side: heading.turned_left() * (width * taper * (0.8 + 0.4 * swell.at(spine[i]))),
    }
  })
}

// High peaks run along the middle, with foothills on each side by turns.
fn peaks(edit rng: Rng, slices: [Rib]) -> List<Mark> {
  List.filled_by(slices.size * 3 / 4, i => {
    Rib { middle, side } = slices[i * 4 / 3]
    offset = [0.0, 0.6, 0.0, -0.6][i % 4]
    size =
      (0.018 + side.length() * 0.36) * (1.0 - offset.abs() * 0.5) * uniform(edit rng, 0.8, 1.15)
    Mark { at: wrap(middle + side * offset), size }
  })
}

// Symbols start from both ends, so that some are always out of the sea's reach.
fn symbols(slices: [Rib], kind: Kind) -> List<Mark> {
  size = if kind == :fossil { 0.034 } else { 0.019 }
  var marks = List<Mark>()
  for i in 3..=slices.size / 2 {
    for rib in [slices[i], slices[slices.size - 1 - i]] {
      at = wrap(rib.middle)
      if marks.all(mark => mark.at.angle_to(at) > size * 2.2) { marks.push(Mark { at, size }) }
    }
  }

  marks
}
