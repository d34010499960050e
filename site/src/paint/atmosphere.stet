// The stars, the air and the sunlight. They don't roll with the globe and are slow to paint, so
// they're kept on a sheet of their own, which is laid over each frame.
import browser
import random
import ../sphere/camera { Camera }
import ../sphere/lens { Lens }
import ./paths { Pen, disc, stroke }

// A star's position is a share of the sky's width and height.
data Star { x: F64, y: F64, brightness: F64 }

const stars: List<Star> = scatter_stars()

// `framing` is the camera that the sheet was painted for, without its turn.
data Sheet { canvas: HTMLCanvasElement, framing: Camera }

var sheet: Sheet? = none

pub fn lay_over(pen: Pen, view: Camera) {
  framing = Camera { room: view.room, zoom: view.zoom }
  canvas = @sheet?.canvas else document.create_element("canvas")
  if @sheet?.framing != framing or canvas.width != pen.canvas.width {
    repaint(paths.fitted_pen(canvas, view.room.width, view.room.height) else return, framing)
    @sheet = Sheet { canvas, framing }
  }

  pen.save()
  pen.reset_transform()
  pen.draw_image(canvas, 0, 0)
  pen.restore()
}

fn repaint(pen: Pen, framing: Camera) {
  sky(pen, framing)
  air(pen, framing.lens())
  light(pen, framing.lens())
}

fn scatter_stars() -> List<Star> {
  var rng = random.new(1912)
  List.filled_by(220, _ => Star { x: rng.float(), y: rng.float(), brightness: rng.float().powi(3) })
}

fn sky(pen: Pen, framing: Camera) {
  for star in stars {
    (x, y, size) = (star.x * framing.room.width, star.y * framing.room.height, 1.0 + star.brightness)
    pen.fill_style = "rgb(214 228 255 / {0.22 + 0.7 * star.brightness})"
    if framing.lens().reach(x, y) > 1.02 { pen.fill_rect(x, y, size, size) }
  }
}

fn air(pen: Pen, lens: Lens) {
  (x, y, radius) = (lens.x, lens.y, lens.radius)
  glow = pen.create_radial_gradient(x, y, radius, x, y, radius * 1.11)
  glow.add_color_stop(0, "rgb(120 200 245 / 0)")
  glow.add_color_stop(0.01, "rgb(120 200 245 / 0.5)")
  glow.add_color_stop(0.25, "rgb(80 160 225 / 0.17)")
  glow.add_color_stop(1, "rgb(60 120 200 / 0)")
  pen.fill_style = glow
  pen.fill(disc(x, y, radius * 1.11), :nonzero)
}

// The sun is over the viewer's left shoulder, so no land is ever in the dark.
fn light(pen: Pen, lens: Lens) {
  (x, y, radius) = (lens.x, lens.y, lens.radius)
  shade = pen.create_radial_gradient(
    x - radius * 0.3,
    y - radius * 0.35,
    0,
    x - radius * 0.08,
    y - radius * 0.1,
    radius * 1.14,
  )
  shade.add_color_stop(0, "rgb(215 250 255 / 0.12)")
  shade.add_color_stop(0.5, "rgb(90 160 200 / 0)")
  shade.add_color_stop(0.8, "rgb(4 18 48 / 0.2)")
  shade.add_color_stop(1, "rgb(2 8 30 / 0.66)")
  pen.fill_style = shade
  pen.fill(disc(x, y, radius), :nonzero)
  stroke(pen, disc(x, y, radius), "rgb(160 220 255 / 0.4)", 2.0)
}
