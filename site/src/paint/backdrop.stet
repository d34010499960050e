// Everything but the land: the stars, the air, the ocean and the light.
import browser
import random
import ../sphere/lens { Lens }
import ../sphere/vector { Vector, up }
import ./paths { Pen, disc, serif, stroke }

// A star's position is a share of the sky's width and height.
data Star { x: F64, y: F64, brightness: F64 }

const stars: List<Star> = scatter_stars()
const equator: List<List<Vector>> = [parallel(0)]

const grid: List<List<Vector>> =
  List.filled_by(11, i => parallel(i * 15 - 75)) + List.filled_by(24, i => meridian(i * 15))

fn scatter_stars() -> List<Star> {
  var rng = random.new(1912)
  List.filled_by(170, _ => Star { x: rng.float(), y: rng.float(), brightness: rng.float().powi(3) })
}

fn parallel(degrees: Int) -> List<Vector> {
  List.filled_by(91, i => Vector.at(F64(degrees).to_radians(), F64(i * 4).to_radians()))
}

fn meridian(degrees: Int) -> List<Vector> {
  List.filled_by(31, i => Vector.at(F64(i * 5 - 75).to_radians(), F64(degrees).to_radians()))
}

pub fn sky(pen: Pen, width: F64, height: F64) {
  pen.clear_rect(0, 0, width, height)
  for star in stars {
    pen.fill_style = "rgb(214 228 255 / {0.18 + 0.7 * star.brightness})"
    size = 1.0 + star.brightness
    pen.fill_rect(star.x * width, star.y * height, size, size)
  }
}

pub fn air(pen: Pen, lens: Lens) {
  (x, y, radius) = (lens.x, lens.y, lens.radius)
  glow = pen.create_radial_gradient(x, y, radius, x, y, radius * 1.11)
  glow.add_color_stop(0, "rgb(120 200 245 / 0.5)")
  glow.add_color_stop(0.25, "rgb(80 160 225 / 0.17)")
  glow.add_color_stop(1, "rgb(60 120 200 / 0)")
  pen.fill_style = glow
  pen.fill(disc(x, y, radius * 1.11), :nonzero)
}

pub fn ocean(pen: Pen, lens: Lens) {
  paths.fill(pen, disc(lens.x, lens.y, lens.radius), "#1b5f82")
}

pub fn graticule(pen: Pen, lens: Lens) {
  stroke(pen, paths.long_lines(lens, grid), "rgb(200 235 255 / 0.12)", 1.0)
  stroke(pen, paths.long_lines(lens, equator), "rgb(255 226 160 / 0.45)", 1.2, dashes: [7.0, 6.0])
  pen.font = "italic 16px {serif}"
  pen.fill_style = "rgb(200 235 255 / 0.6)"
  for (letter, pole) in [("N", up), ("S", up * -1.0)] {
    spot = lens.spot(pole)
    if spot.depth > 0.2 { pen.fill_text(letter, spot.x, spot.y) }
  }
}

// The sun is over the viewer's left shoulder, so no land is ever in the dark.
pub fn light(pen: Pen, lens: Lens) {
  (x, y, radius) = (lens.x, lens.y, lens.radius)
  shade = pen.create_radial_gradient(
    x - radius * 0.3,
    y - radius * 0.35,
    0,
    x - radius * 0.08,
    y - radius * 0.1,
    radius * 1.14,
  )
  shade.add_color_stop(0, "rgb(215 250 255 / 0.12)")
  shade.add_color_stop(0.5, "rgb(90 160 200 / 0)")
  shade.add_color_stop(0.8, "rgb(4 18 48 / 0.2)")
  shade.add_color_stop(1, "rgb(2 8 30 / 0.66)")
  pen.fill_style = shade
  pen.fill(disc(x, y, radius), :nonzero)
  stroke(pen, disc(x, y, radius), "rgb(160 220 255 / 0.35)", 3.0)
}
