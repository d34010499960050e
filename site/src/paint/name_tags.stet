// A continent's name: how large it is, where it belongs, and how it's drawn.
import browser
import ../planet/planet { Fragment, Planet }
import ../sphere/lens { Lens }
import ../sphere/outline { encloses }
import ../sphere/rect { Rect }
import ./labels { Strength }
import ./paths { Pen, serif }
import ./scene { Scene }

// A pin can be made out at less depth than a name, so nearer to the globe's horizon.
const pins_show_above = 0.1
const names_show_above = 0.4

// The ways that a crowded name may move, across and down, in units of its font's size. The shortest
// come first, and the longest is about one line.
const nudges: List<(F64, F64)> = List
  .filled_by(121, i => (F64(i % 11 - 5) / 4.0, F64(i / 11 - 5) / 4.0))
  .filter(((across, down)) => across.hypot(down) < 1.26)
  .sorted_by(((across, down)) => across.hypot(down))

// Other land may lie over a continent's middle. On the globe that buries its name too, but the map
// draws the names over all the land.
pub type Exposure = open | overlaid | buried

// A name at its usual place. `rect` holds all of it, with its halo, and `layer` is its land's.
pub data NameTag { fragment: Size, layer: Size, rect: Rect, depth: F64, exposure: Exposure }

pub fn NameTag.is_legible(self) -> Bool { @depth > names_show_above }

pub fn font_size(lens: Lens) -> F64 { (lens.radius * 0.052).clamp(12.0, 22.0) }
pub fn font(lens: Lens) -> Text { "italic 600 {font_size(lens)}px {serif}" }

// How opaque a name is at this depth, from 0 to 1.
pub fn presence(depth: F64) -> F64 { ((depth - names_show_above) * 12.0).clamp(0.0, 1.0) }

// The tags of a layer's continents, but for those that are too far round even to show a pin.
// `widths` has the width of each fragment's name, in the frame's font.
pub fn on_layer(planet: Planet, scene: Scene, widths: [F64], layer: Size) -> List<NameTag> {
  (lens, above) = (scene.camera.lens(), scene.layers[layer + 1..].flat_map(group => group))
  size = font_size(lens)
  scene.layers[layer].filter_map(fragment => {
    center = scene.poses[fragment].apply(planet.fragments[fragment].center)
    width = widths[fragment] + 4.0
    spot = lens.spot_for_word(center, width, size)
    if spot.depth <= pins_show_above { return none }
    is_covered = above.any(i => encloses(scene.shores[i], scene.poses[i].inverse().apply(center)))
    exposure: Exposure = if not is_covered {
      :open
    } else if lens.projection == :map {
      :overlaid
    } else {
      :buried
    }

    rect = Rect.around(spot.x, spot.y, width, size + 3.0)
    some(NameTag { fragment, layer, rect, depth: spot.depth, exposure })
  })
}

// All the places that a rectangle could be nudged to, nearest first.
pub fn nudged(lens: Lens, rect: Rect) -> List<Rect> {
  size = font_size(lens)
  nudges.map(((across, down)) => rect.moved(across * size, down * size))
}

pub fn is_on_planet(lens: Lens, rect: Rect) -> Bool {
  [rect.left, rect.right].all(x => [rect.top, rect.bottom].all(y => lens.reach(x, y) < 1.0))
}

// The lens carries the fragment's pose.
pub fn draw(pen: Pen, lens: Lens, fragment: Fragment, rect: Rect, strength: Strength) {
  opacity = presence(lens.spot(fragment.center).depth)
  pen.save()
  pen.font = font(lens)
  pen.global_alpha = opacity * strength.halo
  pen.set_line_dash(List<F64>())
  pen.line_width = 3.5
  pen.stroke_style = "rgb(246 240 214 / 0.85)"
  pen.stroke_text(fragment.name, rect.x(), rect.y())
  pen.global_alpha = opacity * strength.letters
  pen.fill_style = "#2b2a20"
  pen.fill_text(fragment.name, rect.x(), rect.y())
  pen.restore()
}
