// The water, and the lines of latitude and longitude.
import browser
import ../sphere/lens { Lens }
import ../sphere/vector { Vector, up }
import ./paths { Pen, serif, stroke }

const equator: List<List<Vector>> = [parallel(0)]

const grid: List<List<Vector>> =
  List.filled_by(11, i => parallel(i * 15 - 75)) + List.filled_by(24, i => meridian(i * 15))

fn parallel(degrees: Int) -> List<Vector> {
  List.filled_by(91, i => Vector.at(F64(degrees).to_radians(), F64(i * 4).to_radians()))
}

fn meridian(degrees: Int) -> List<Vector> {
  List.filled_by(31, i => Vector.at(F64(i * 5 - 75).to_radians(), F64(degrees).to_radians()))
}

pub fn water(pen: Pen, lens: Lens) { paths.fill(pen, paths.face(lens), "#1b5f82") }

pub fn graticule(pen: Pen, lens: Lens) {
  stroke(pen, paths.long_lines(lens, grid), "rgb(200 235 255 / 0.12)", 1.0)
  stroke(pen, paths.long_lines(lens, equator), "rgb(255 226 160 / 0.45)", 1.2, dashes: [7.0, 6.0])
  pen.font = "italic 16px {serif}"
  pen.fill_style = "rgb(200 235 255 / 0.6)"
  for (letter, pole) in [("N", up), ("S", up * -1.0)] {
    spot = lens.spot_for_word(pole, 14.0, 18.0)
    if spot.depth > 0.2 { pen.fill_text(letter, spot.x, spot.y) }
  }
}
