// Marks that float over the land.
import browser
import ../sphere/dial { Dial }
import ../sphere/lens { Lens }
import ./paths { Pen, disc, fill, stroke }

const chalk = "#fffaf0"
const curled_arrow = "M5 2A5.4 5.4 0 1 1 4.2-3.4M5-7V-2.8H.8"

pub fn spin_handles(pen: Pen, lens: Lens, handles: Dial) {
  ring = handles.ring(72)
  stroke(pen, paths.long_lines(lens, [ring + [ring[0]]]), "rgb(255 250 240 / 0.6)", 1.3, dashes: [
    2.0, 5.0,
  ])
  for knob in handles.knobs_in_view(lens) {
    spot = lens.spot(knob)
    pen.save()
    pen.translate(spot.x, spot.y)
    fill(pen, disc(0.0, 1.0, 14.0), "rgb(4 14 30 / 0.4)")
    fill(pen, disc(0.0, 0.0, 12.5), chalk)
    stroke(pen, Path2D(curled_arrow), "#1b3a52", 1.8)
    pen.restore()
  }
}
