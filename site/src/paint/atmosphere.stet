// The stars, the air and the sunlight. They don't roll with the globe and are slow to paint, so
// they're kept on a sheet of their own, which is laid over each frame.
import browser
import random
import ../sphere/camera { Camera }
import ../sphere/lens { Lens, Projection }
import ../sphere/rotation { Rotation }
import ./paths { Pen, disc, stroke }

// A star's position is a share of the sky's width and height.
data Star { x: F64, y: F64, brightness: F64 }

const stars: List<Star> = scatter_stars()

// All that the sheet depends on: the canvas's size, and the lens without its turn.
data Framing { width: F64, height: F64, lens: Lens }
data Sheet { canvas: HTMLCanvasElement, framing: Framing }

var sheet: Sheet? = none

pub fn lay_over(pen: Pen, view: Camera) {
  unturned = Lens { ..view.lens(), turn: Rotation.identity() }
  framing = Framing { width: view.room.width, height: view.room.height, lens: unturned }
  canvas = @sheet?.canvas else document.create_element("canvas")
  if @sheet?.framing != framing or canvas.width != pen.canvas.width {
    repaint(paths.fitted_pen(canvas, framing.width, framing.height) else return, framing)
    @sheet = Sheet { canvas, framing }
  }

  pen.save()
  pen.reset_transform()
  pen.draw_image(canvas, 0, 0)
  pen.restore()
}

fn repaint(pen: Pen, framing: Framing) {
  sky(pen, framing)

  // The air and the light are painted round, and stretched to suit the map.
  lens = framing.lens
  pen.save()
  pen.translate(lens.x, lens.y)
  pen.scale(lens.projection.aspect, 1)
  air(pen, lens.half_height())
  light(pen, lens.half_height(), darkest_shade(lens.projection))
  pen.restore()
  stroke(pen, paths.face(lens), "rgb(160 220 255 / 0.4)", 2.0)
}

fn scatter_stars() -> List<Star> {
  var rng = random.new(1912)
  List.filled_by(220, _ => Star { x: rng.float(), y: rng.float(), brightness: rng.float().powi(3) })
}

fn sky(pen: Pen, framing: Framing) {
  for star in stars {
    (x, y, size) = (star.x * framing.width, star.y * framing.height, 1.0 + star.brightness)
    pen.fill_style = "rgb(214 228 255 / {0.22 + 0.7 * star.brightness})"
    if framing.lens.reach(x, y) > 1.02 { pen.fill_rect(x, y, size, size) }
  }
}

fn air(pen: Pen, radius: F64) {
  glow = pen.create_radial_gradient(0, 0, radius, 0, 0, radius * 1.11)
  glow.add_color_stop(0, "rgb(120 200 245 / 0)")
  glow.add_color_stop(0.01, "rgb(120 200 245 / 0.5)")
  glow.add_color_stop(0.25, "rgb(80 160 225 / 0.17)")
  glow.add_color_stop(1, "rgb(60 120 200 / 0)")
  pen.fill_style = glow
  pen.fill(disc(0.0, 0.0, radius * 1.11), :nonzero)
}

// Land at the map's edge is in play, so it's shaded much less than at the globe's.
table darkest_shade(projection: Projection) -> F64 {
  :globe => 0.66
  :map   => 0.16
}

// The sun is over the viewer's left shoulder, so no land is ever in the dark.
fn light(pen: Pen, radius: F64, darkest: F64) {
  shade = pen.create_radial_gradient(
    -radius * 0.3,
    -radius * 0.35,
    0,
    -radius * 0.08,
    -radius * 0.1,
    radius * 1.14,
  )
  shade.add_color_stop(0, "rgb(215 250 255 / 0.12)")
  shade.add_color_stop(0.5, "rgb(90 160 200 / 0)")
  shade.add_color_stop(0.8, "rgb(4 18 48 / {darkest / 3.3})")
  shade.add_color_stop(1, "rgb(2 8 30 / {darkest})")
  pen.fill_style = shade
  pen.fill(disc(0.0, 0.0, radius), :nonzero)
}
