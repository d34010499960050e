// Works out where the continents' names and the pins go in one frame.
import ../planet/planet { Planet }
import ../sphere/lens { Lens }
import ../sphere/outline
import ./rect { Rect }
import ./scene { Scene }

// A pin can be made out at less depth than a name, so nearer to the globe's horizon.
const pins_show_above = 0.1
const names_show_above = 0.4

// `rect` holds all of a name or a pin, with its halo.
pub data Label { fragment: Size, rect: Rect }

// No name lies over a pin or another name.
pub type Labels { pub readonly pins: List<Label>, pub readonly names: List<Label> }
  claim every name in @names {
    every pin in @pins { is_beside(name.rect, pin.rect) }
  }
  claim every later in 0..@names.size {
    every earlier in 0..later { is_beside(@names[earlier].rect, @names[later].rect) }
  }

spec fn is_beside(a: Rect, b: Rect) -> Bool {
  a.right <= b.left or b.right <= a.left or a.bottom <= b.top or b.bottom <= a.top
}

pub fn font_size(lens: Lens) -> F64 { (lens.radius * 0.052).clamp(12.0, 22.0) }

// How opaque a name is at this depth, from 0 to 1.
pub fn presence(depth: F64) -> F64 { ((depth - names_show_above) * 12.0).clamp(0.0, 1.0) }

// A continent that faces the viewer. `home` is the usual place of its name.
data Tag { fragment: Size, home: Rect, depth: F64, is_covered: Bool }

// `widths` has the width of each fragment's name, in the frame's font.
pub fn arrange(planet: Planet, scene: Scene, widths: [F64]) -> Labels {
  lens = scene.camera.lens()
  landmasses = List.filled_by(scene.layers.size, layer => tags(planet, scene, widths, layer))
  Labels {
    pins: landmasses.filter_map(
      members => pin(lens, members.filter(tag => scene.is_pinned[tag.fragment]))
    ),
    names: landmasses
      .flat_map(members => members)
      .filter(tag => tag.depth > names_show_above)
      .map(tag => Label { fragment: tag.fragment, rect: tag.home }),
  }
}

fn tags(planet: Planet, scene: Scene, widths: [F64], layer: Size) -> List<Tag> {
  (lens, above) = (scene.camera.lens(), scene.layers[layer + 1..].flat_map(group => group))
  size = font_size(lens)
  scene.layers[layer].filter_map(fragment => {
    (center, width) =
      (scene.poses[fragment].apply(planet.fragments[fragment].center), widths[fragment] + 4.0)
    spot = lens.spot_for_word(center, width, size)
    if spot.depth <= pins_show_above { return none }
    some(Tag {
      fragment,
      home: Rect.around(spot.x, spot.y, width, size + 3.0),
      depth: spot.depth,
      is_covered: above.any(
        i => outline.encloses(scene.shores[i], scene.poses[i].inverse().apply(center))
      ),
    })
  })
}

// A pinned landmass has one pin. It's on a continent that's well in view and uncovered, if any is.
// It stands above the name, or below where the planet's edge would cut it.
fn pin(lens: Lens, members: [Tag]) -> Label? {
  Tag { fragment, home, .. } = try members.max_by(tag => (not tag.is_covered, min(tag.depth, 0.5)))
  (width, height) = (font_size(lens) * 1.04, font_size(lens) * 1.41)
  has_room = lens.reach(home.x(), home.top - height) < 1.0
  top = if has_room { home.top - height } else { home.bottom }
  bottom = if has_room { home.top } else { home.bottom + height }
  Label {
    fragment,
    rect: Rect { left: home.x() - width / 2.0, top, right: home.x() + width / 2.0, bottom },
  }
}
