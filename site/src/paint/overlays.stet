// Marks that float over the land.
import browser
import ../planet/planet { Fragment }
import ../sphere/dial { Dial, knob_pixels }
import ../sphere/lens { Lens }
import ../sphere/rotation { Rotation }
import ./paths { Pen, disc, fill, stroke }

const chalk = "#fffaf0"
const gold = "#ffc53d"
const curled_arrow = "M5 2A5.4 5.4 0 1 1 4.2-3.4M5-7V-2.8H.8"

pub fn spin_handles(pen: Pen, lens: Lens, handles: Dial) {
  ring = handles.ring(72)
  stroke(pen, paths.long_lines(lens, [ring + [ring[0]]]), "rgb(255 250 240 / 0.6)", 1.3, dashes: [
    2.0, 5.0,
  ])
  for knob in handles.knobs_in_view(lens) {
    spot = lens.spot(knob)
    pen.save()
    pen.translate(spot.x, spot.y)
    fill(pen, disc(0.0, 1.0, 14.0), "rgb(4 14 30 / 0.4)")
    fill(pen, disc(0.0, 0.0, knob_pixels), chalk)
    stroke(pen, paths.symbol(curled_arrow), "#1b3a52", 1.8)
    pen.restore()
  }
}

// The outline of a fragment at the pose `goal`, and the way there.
pub fn destination(pen: Pen, lens: Lens, fragment: Fragment, pose: Rotation, goal: Rotation) {
  outline = paths.shape(lens.carrying(goal), fragment.worn_coast())
  fill(pen, outline, "{gold}40")
  stroke(pen, outline, gold, 2.0)

  (from, to) = (pose.apply(fragment.center), goal.apply(fragment.center))
  trip = Rotation.between(from, to)
  way = List.filled_by(41, i => Rotation.identity().toward(trip, F64(i) / 40.0).apply(from))
  stroke(pen, paths.long_lines(lens, [way]), gold, 2.0, dashes: [3.0, 7.0])
}
