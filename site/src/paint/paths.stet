// Turns lines on the globe into paths on the canvas.
import browser
import math { tau }
import ../sphere/lens { Lens }
import ../sphere/vector { Vector }

pub type Pen = CanvasRenderingContext2D

pub const serif =
  "'Iowan Old Style', 'Palatino Linotype', Palatino, Georgia, 'Liberation Serif', serif"

pub fn line(lens: Lens, places: [Vector]) -> Path2D {
  path = Path2D()
  for place in places {
    spot = lens.spot(place)

    // An outline that went round the very back of the globe would be filled inside out.
    if spot.depth > -0.4 { path.line_to(spot.x, spot.y) }
  }

  path
}

pub fn shape(lens: Lens, places: [Vector]) -> Path2D {
  path = line(lens, places)
  path.close_path()
  path
}

// For lines that may go right round the globe, whose far parts have to be left out.
pub fn long_lines(lens: Lens, lines: [List<Vector>]) -> Path2D {
  path = Path2D()
  for places in lines {
    var was_near = false
    for place in places {
      spot = lens.spot(place)
      is_near = spot.depth >= 0.0
      if is_near and was_near { path.line_to(spot.x, spot.y) }
      if is_near and not was_near { path.move_to(spot.x, spot.y) }
      was_near = is_near
    }
  }

  path
}

pub fn disc(x: F64, y: F64, radius: F64) -> Path2D {
  path = Path2D()
  path.arc(x, y, radius, 0, tau)
  path
}

pub fn fill(pen: Pen, path: Path2D, color: Str) {
  pen.fill_style = color
  pen.fill(path, :nonzero)
}

pub fn stroke(pen: Pen, path: Path2D, color: Str, width: F64, dashes: [F64] = []) {
  pen.stroke_style = color
  pen.line_width = width
  pen.set_line_dash(dashes)
  pen.stroke(path)
}
