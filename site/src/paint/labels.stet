// Works out where the continents' names and the pins go in one frame.
import ../planet/planet { Planet }
import ../sphere/lens { Lens }
import ../sphere/outline
import ../sphere/vector { Vector }
import ./rect { Rect }
import ./scene { Scene }

// A pin can be made out at less depth than a name, so nearer to the globe's horizon.
const pins_show_above = 0.1
const names_show_above = 0.4

// The ways that a crowded name may move, across and down, in units of its font's size. The shortest
// come first, and the longest is about one line.
const nudges: List<(F64, F64)> = List
  .filled_by(121, i => (F64(i % 11 - 5) / 4.0, F64(i / 11 - 5) / 4.0))
  .filter(((across, down)) => 0.0 < across.hypot(down) < 1.26)
  .sorted_by(((across, down)) => across.hypot(down))

// `rect` holds all of a name or a pin, with its halo.
pub data Label { fragment: Size, rect: Rect }

// No name lies over a pin or another name.
pub type Labels { pub readonly pins: List<Label>, pub readonly names: List<Label> }
  claim every name in @names {
    every pin in @pins { is_beside(name.rect, pin.rect) }
  }
  claim every later in 0..@names.size {
    every earlier in 0..later { is_beside(@names[earlier].rect, @names[later].rect) }
  }

spec fn is_beside(a: Rect, b: Rect) -> Bool {
  a.right <= b.left or b.right <= a.left or a.bottom <= b.top or b.bottom <= a.top
}

fn Labels.has_room_for(self, rect: Rect) -> Bool {
  @pins.all(pin => pin.rect.misses(rect)) and @names.all(name => name.rect.misses(rect))
}

// Returns false if there's no room for it.
fn Labels.add_name(edit self, name: Label) -> Bool {
  if not @has_room_for(name.rect) { return false }
  @names.push(name)
  true
}

pub fn font_size(lens: Lens) -> F64 { (lens.radius * 0.052).clamp(12.0, 22.0) }

// How opaque a name is at this depth, from 0 to 1.
pub fn presence(depth: F64) -> F64 { ((depth - names_show_above) * 12.0).clamp(0.0, 1.0) }

// A continent that faces the viewer. `home` is the usual place of its name.
data Tag { fragment: Size, home: Rect, depth: F64, is_covered: Bool }

// `widths` has the width of each fragment's name, in the frame's font.
pub fn arrange(planet: Planet, scene: Scene, widths: [F64]) -> Labels {
  lens = scene.camera.lens()
  landmasses = List.filled_by(scene.layers.size, layer => tags(planet, scene, widths, layer))
  everyone = landmasses.reversed().flat_map(members => members)
  pins = landmasses.filter_map(
    members => pin(lens, members.filter(tag => scene.is_pinned[tag.fragment]), everyone)
  )

  // Pins come first, then the names that they stand by, and then the rest from the top down.
  named = everyone.filter(tag => tag.depth > names_show_above).sorted_by(tag => {
    is_buried = tag.is_covered and lens.projection == :globe
    (is_buried, not pins.any(pin => pin.fragment == tag.fragment), -presence(tag.depth))
  })

  var labels = Labels { pins, names: [] }, crowded = List<Tag>()
  for tag in named {
    if not labels.add_name(Label { fragment: tag.fragment, rect: tag.home }) { crowded.push(tag) }
  }

  for Tag { fragment, home, .. } in crowded {
    (size, carried) = (font_size(lens), lens.carrying(scene.poses[fragment]))
    for (across, down) in nudges {
      rect = home.moved(across * size, down * size)
      if labels.has_room_for(rect) and belongs_to(scene.shores[fragment], carried, rect) {
        _ = labels.add_name(Label { fragment, rect })
        break
      }
    }
  }

  labels
}

fn is_on_planet(lens: Lens, rect: Rect) -> Bool {
  [rect.left, rect.right].all(x => [rect.top, rect.bottom].all(y => lens.reach(x, y) < 1.0))
}

// A name that has moved is still plainly its continent's, if its middle is on that land.
fn belongs_to(shore: [Vector], lens: Lens, rect: Rect) -> Bool {
  is_on_planet(lens, rect) and outline.encloses(shore, lens.place_at(rect.x(), rect.y()))
}

fn tags(planet: Planet, scene: Scene, widths: [F64], layer: Size) -> List<Tag> {
  (lens, above) = (scene.camera.lens(), scene.layers[layer + 1..].flat_map(group => group))
  size = font_size(lens)
  scene.layers[layer].filter_map(fragment => {
    (center, width) =
      (scene.poses[fragment].apply(planet.fragments[fragment].center), widths[fragment] + 4.0)
    spot = lens.spot_for_word(center, width, size)
    if spot.depth <= pins_show_above { return none }
    some(Tag {
      fragment,
      home: Rect.around(spot.x, spot.y, width, size + 3.0),
      depth: spot.depth,
      is_covered: above.any(
        i => outline.encloses(scene.shores[i], scene.poses[i].inverse().apply(center))
      ),
    })
  })
}

// A pinned landmass has one pin. It's on a continent that's well in view and uncovered, if any is.
// It stands above or below the name, wherever it's on the planet and in the way of fewest names.
fn pin(lens: Lens, members: [Tag], everyone: [Tag]) -> Label? {
  (width, height) = (font_size(lens) * 1.04, font_size(lens) * 1.41)
  stands = members.flat_map(tag => {
    (left, right) = (tag.home.x() - width / 2.0, tag.home.x() + width / 2.0)
    [(tag.home.top - height, tag.home.top), (tag.home.bottom, tag.home.bottom + height)].map(
      ((top, bottom)) => (tag, Rect { left, top, right, bottom })
    )
  })

  (bearer, rect) = try stands.min_by(((tag, rect)) => {
    in_the_way = everyone.count(other => not other.home.misses(rect))
    (tag.is_covered, -min(tag.depth, 0.5), not is_on_planet(lens, rect), in_the_way)
  })

  Label { fragment: bearer.fragment, rect }
}
