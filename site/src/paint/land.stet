// Draws one fragment. The lens carries its pose, and `shore` is the path of its coast.
import browser
import ../planet/planet { Fragment }
import ../sphere/lens { Lens }
import ./paths { Pen, fill, serif, stroke }

const lowland = "#c5cc98"

pub fn shallows(pen: Pen, lens: Lens, shore: Path2D) {
  stroke(pen, shore, "rgb(110 205 215 / 0.16)", lens.radius * 0.07)
  stroke(pen, shore, "rgb(150 225 220 / 0.28)", lens.radius * 0.026)
}

pub fn ground(pen: Pen, shore: Path2D) {
  fill(pen, shore, lowland)
  stroke(pen, shore, "#2f4038", 1.2)
}

pub fn label(pen: Pen, lens: Lens, fragment: Fragment) {
  spot = lens.spot(fragment.center)
  if spot.depth < 0.3 { return }
  pen.save()
  pen.global_alpha = min((spot.depth - 0.3) * 6.0, 1.0)
  pen.font = "italic 600 {(lens.radius * 0.052).clamp(12.0, 22.0)}px {serif}"
  pen.set_line_dash(List<F64>())
  pen.line_width = 3.5
  pen.stroke_style = "rgb(246 240 214 / 0.85)"
  pen.stroke_text(fragment.name, spot.x, spot.y)
  pen.fill_style = "#2b2a20"
  pen.fill_text(fragment.name, spot.x, spot.y)
  pen.restore()
}
