// The small globe in the corner, and its caption.
import browser
import ../sphere/camera { Camera }
import ../sphere/outline { thinned }
import ../sphere/rect { Rect }
import ./paths { Pen, fill, serif, stroke }
import ./scene { Scene }

// In pixels. The last two are measured down from the small globe's foot, and an italic f's tail
// hangs a little below the other letters.
const caption_size = 14.0
const caption_middle = 12.0
const caption_foot = caption_middle + caption_size / 2.0 + 1.0

// All that `draw` covers, or none if the view has no small globe.
pub fn bounds(view: Camera) -> Rect? {
  small = try view.far_side()
  width = 2.0 * small.radius
  Rect.around(small.x, small.y + caption_foot / 2.0, width, width + caption_foot)
}

pub fn draw(pen: Pen, scene: Scene) {
  lens = scene.camera.far_side() else return
  face = paths.face(lens)
  fill(pen, face, "#123f5c")
  pen.save()
  pen.clip(face, :nonzero)
  for i, shore in scene.shores {
    (carried, rough) = (lens.carrying(scene.poses[i]), thinned(shore, 4))
    if carried.sees_any(rough) { fill(pen, paths.shape(carried, rough), "#a9b88a") }
  }

  pen.restore()
  stroke(pen, face, "#6fa6c4", 1.5)
  pen.font = "italic {caption_size}px {serif}"
  pen.fill_style = "#cfe0ea"
  pen.fill_text("far side", lens.x, lens.y + lens.radius + caption_middle)
}
