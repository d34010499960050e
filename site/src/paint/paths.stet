// Turns lines on the globe into paths on the canvas.
import browser
import math { tau }
import ../sphere/lens { Lens }
import ../sphere/oval { MapPoint }
import ../sphere/vector { Vector }

pub type Pen = CanvasRenderingContext2D

pub const serif =
  "'Iowan Old Style', 'Palatino Linotype', Palatino, Georgia, 'Liberation Serif', serif"

// Finer screens than this cost more to fill than they gain in sharpness.
const finest_pixel_ratio = 2.0

// Each is parsed once, since a frame draws hundreds of them.
var symbols = Map<Text, Path2D>()

// Clears a canvas, sizes it to suit the screen, and returns a pen that measures in CSS pixels.
pub fn fitted_pen(canvas: HTMLCanvasElement, width: F64, height: F64) -> Pen? {
  pen = try canvas.get_context("2d")
  ratio = min(window.device_pixel_ratio, finest_pixel_ratio)
  (columns, rows) = ((width * ratio).to_int_clamped(1), (height * ratio).to_int_clamped(1))
  if canvas.width != columns or canvas.height != rows {
    canvas.width = columns
    canvas.height = rows
  }

  pen.set_transform(ratio, 0, 0, ratio, 0, 0)
  pen.clear_rect(0, 0, width, height)
  pen
}

pub fn symbol(svg_path: Str) -> Path2D {
  if @symbols.get(svg_path) is some(known) { return known }
  parsed = Path2D(svg_path)
  @symbols[svg_path] = parsed
  parsed
}

pub fn line(lens: Lens, places: [Vector]) -> Path2D {
  if lens.projection == :map { return long_lines(lens, [places]) }
  path = Path2D()
  for place in places {
    spot = lens.spot(place)

    // An outline that went round the very back of the globe would be filled inside out.
    if spot.depth > -0.4 { path.line_to(spot.x, spot.y) }
  }

  path
}

pub fn shape(lens: Lens, places: [Vector]) -> Path2D {
  path = match lens.projection {
    :globe => line(lens, places)
    :map => on_map(lens, [oval.polygon(lens.seen(places))])
  }

  path.close_path()
  path
}

fn on_map(lens: Lens, parts: [List<MapPoint>]) -> Path2D {
  path = Path2D()
  for part in parts {
    for i, point in part {
      spot = lens.spot_of(point)
      if i == 0 { path.move_to(spot.x, spot.y) } else { path.line_to(spot.x, spot.y) }
    }
  }

  path
}

// For lines that may go right round the globe, whose far parts have to be left out.
pub fn long_lines(lens: Lens, lines: [List<Vector>]) -> Path2D {
  if lens.projection == :map {
    return on_map(lens, lines.flat_map(places => oval.parts(lens.seen(places))))
  }

  path = Path2D()
  for places in lines {
    var was_near = false
    for place in places {
      spot = lens.spot(place)
      is_near = spot.depth >= 0.0
      if is_near and was_near { path.line_to(spot.x, spot.y) }
      if is_near and not was_near { path.move_to(spot.x, spot.y) }
      was_near = is_near
    }
  }

  path
}

pub fn disc(x: F64, y: F64, radius: F64) -> Path2D {
  path = Path2D()
  path.arc(x, y, radius, 0, tau)
  path
}

// The globe's disc, or the map's oval.
pub fn face(lens: Lens) -> Path2D {
  path = Path2D()
  path.ellipse(lens.x, lens.y, lens.half_width(), lens.half_height(), 0, 0, tau)
  path
}

pub fn fill(pen: Pen, path: Path2D, color: Str) {
  pen.fill_style = color
  pen.fill(path, :nonzero)
}

pub fn stroke(pen: Pen, path: Path2D, color: Str, width: F64, dashes: [F64] = []) {
  pen.stroke_style = color
  pen.line_width = width
  pen.set_line_dash(dashes)
  pen.stroke(path)
}
