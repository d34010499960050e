// Draws belts and fossil beds. Each is drawn whole, by a pen that's clipped to the land that it's
// on.
import browser
import ../planet/clue { Clue, Mark, mark_reach }
import ../planet/evidence { Evidence }
import ../sphere/lens { Lens, Projection, Spot }
import ./paths { Pen, disc, fill, stroke, symbol }

pub fn bed(pen: Pen, lens: Lens, clue: Clue) {
  area = paths.shape(lens, clue.outline)
  color = clue.evidence.color
  match clue.evidence.kind {
    :mountains => fill(pen, area, "{color}90")
    :rock => {
      fill(pen, area, color)
      stroke(pen, area, "rgb(60 50 30 / 0.45)", 1.0)
    }
    :fossil => {
      fill(pen, area, color)
      stroke(pen, area, "{clue.evidence.ink}b0", 1.1, dashes: [2.0, 3.0])
    }
  }
}

pub fn marks(pen: Pen, lens: Lens, kind: Evidence, all: [Mark], is_raised: Bool = false) {
  // Nearer peaks stand in front of farther ones.
  for mark in all.sorted_by(mark => lens.spot(mark.at).y) {
    spot = lens.spot(mark.at)
    if spot.depth < 0.05 { continue }
    mark_at(pen, lens, kind, spot, mark.size, is_raised)
    if lens.spot_beyond_edge(mark.at, mark.size) is some(rest) {
      mark_at(pen, lens, kind, rest, mark.size, is_raised)
    }
  }
}

// The map is at about half the globe's scale, where finer lines would fade.
table symbol_weight(projection: Projection) -> F64 {
  :globe => 1.6
  :map   => 2.2
}

fn mark_at(pen: Pen, lens: Lens, kind: Evidence, spot: Spot, size: F64, is_raised: Bool) {
  pen.save()
  lay_on_ground(pen, lens, spot, size)
  if kind.kind == :mountains {
    peak(pen, kind)
  } else {
    // A symbol that lies over other clues brings a patch of its own bed with it.
    if is_raised { fill(pen, disc(0.0, 0.0, 10.0 * mark_reach), kind.color) }
    stroke(pen, symbol(evidence.mark(kind)), kind.ink, symbol_weight(lens.projection))
  }

  pen.restore()
}

// Fits the square from -10 to 10 to a mark. It stays upright, and is foreshortened toward the
// globe's horizon. The map leaves it unbent, so that it can be read anywhere.
fn lay_on_ground(pen: Pen, lens: Lens, spot: Spot, size: F64) {
  outward = (spot.y - lens.y).atan2(spot.x - lens.x)
  scale = size * lens.radius / 10.0
  pen.translate(spot.x, spot.y)
  pen.rotate(outward)
  pen.scale(scale * spot.depth, scale)
  pen.rotate(-outward)
}

fn peak(pen: Pen, range: Evidence) {
  fill(pen, symbol("M-10 6 0-10 10 6Q0 9-10 6"), range.color)
  fill(pen, symbol("M-10 6 0-10-1-2 2 2 0 7.5Z"), "rgb(255 250 235 / 0.45)")
  fill(pen, symbol("M10 6 0-10-1-2 2 2 0 7.5Z"), "{range.ink}60")
  if range == :slate { fill(pen, symbol("M0-10 4-3 1-4-1-1-2-4-4-3Z"), "#fff") }
  stroke(pen, symbol("M-10 6 0-10 10 6"), range.ink, 1.2)
}
