// Works out where the continents' names and the pins go in one frame.
import math
import ../planet/planet { Planet }
import ../sphere/lens { Lens }
import ../sphere/outline
import ../sphere/room { Room }
import ../sphere/vector { Vector }
import ./rect { Rect }
import ./scene { Scene }

// A pin can be made out at less depth than a name, so nearer to the globe's horizon.
const pins_show_above = 0.1
const names_show_above = 0.4

// The ways that a crowded name may move, across and down, in units of its font's size. The shortest
// come first, and the longest is about one line.
const nudges: List<(F64, F64)> = List
  .filled_by(121, i => (F64(i % 11 - 5) / 4.0, F64(i / 11 - 5) / 4.0))
  .filter(((across, down)) => across.hypot(down) < 1.26)
  .sorted_by(((across, down)) => across.hypot(down))

// `rect` holds all of a name or a pin, with its halo. It's buried if the globe draws other land
// over the middle of its continent.
pub data Label { fragment: Size, rect: Rect, is_buried: Bool }

// No name lies over a pin or another name.
pub type Labels { pub readonly pins: List<Label>, pub readonly names: List<Label> }
  claim every name in @names {
    every pin in @pins { is_beside(name.rect, pin.rect) }
  }
  claim every later in 0..@names.size {
    every earlier in 0..later { is_beside(@names[earlier].rect, @names[later].rect) }
  }

spec fn is_beside(a: Rect, b: Rect) -> Bool {
  a.right <= b.left or b.right <= a.left or a.bottom <= b.top or b.bottom <= a.top
}

fn Labels.has_room_for(self, rect: Rect) -> Bool {
  @pins.all(pin => pin.rect.misses(rect)) and @names.all(name => name.rect.misses(rect))
}

// Returns false if there's no room for it.
fn Labels.add_name(edit self, name: Label) -> Bool {
  claim identical(@pins, old @pins)  // No pin gives way to a name.

  if not @has_room_for(name.rect) { return false }
  @names.push(name)
  true
}

pub fn font_size(lens: Lens) -> F64 { (lens.radius * 0.052).clamp(12.0, 22.0) }

// How opaque a name is at this depth, from 0 to 1.
pub fn presence(depth: F64) -> F64 { ((depth - names_show_above) * 12.0).clamp(0.0, 1.0) }

// A continent that faces the viewer. `home` is its name, at its usual place.
data Tag { home: Label, depth: F64, is_covered: Bool }

// `widths` has the width of each fragment's name, in the frame's font.
pub fn arrange(planet: Planet, scene: Scene, widths: [F64]) -> Labels {
  lens = scene.camera.lens()
  landmasses = List.filled_by(scene.layers.size, i => tags(planet, scene, widths, i)).reversed()
  everyone = landmasses.flat_map(members => members)
  var pins = List<Label>()
  for members in landmasses {
    pinned = members.filter(tag => scene.is_pinned[tag.home.fragment])
    covers = scene.covers() + pins.map(pin => pin.rect)

    // One that has no room goes under those that had.
    pins.insert(0, stand_pin(scene, pinned, everyone, covers) else continue)
  }

  // The names that pins stand by come first, and then the rest from the top layer down.
  named = everyone.filter(tag => tag.depth > names_show_above).sorted_by(tag => {
    has_pin = pins.any(pin => pin.fragment == tag.home.fragment)
    (tag.home.is_buried, not has_pin, -presence(tag.depth))
  })

  var labels = Labels { pins, names: [] }, crowded = List<Label>()
  for Tag { home, .. } in named {
    if not labels.add_name(home) and not home.is_buried { crowded.push(home) }
  }

  for name in crowded {
    (shore, carried) = (scene.shores[name.fragment], lens.carrying(scene.poses[name.fragment]))
    rect = nudged(lens, name.rect)
        .first_where(rect => labels.has_room_for(rect) and belongs_to(shore, carried, rect))
      else continue
    _ = labels.add_name(Label { ..name, rect })
  }

  labels
}

fn tags(planet: Planet, scene: Scene, widths: [F64], layer: Size) -> List<Tag> {
  (lens, above) = (scene.camera.lens(), scene.layers[layer + 1..].flat_map(group => group))
  size = font_size(lens)
  scene.layers[layer].filter_map(fragment => {
    center = scene.poses[fragment].apply(planet.fragments[fragment].center)
    width = widths[fragment] + 4.0
    spot = lens.spot_for_word(center, width, size)
    if spot.depth <= pins_show_above { return none }
    is_covered =
      above.any(i => outline.encloses(scene.shores[i], scene.poses[i].inverse().apply(center)))
    home = Label {
      fragment,
      rect: Rect.around(spot.x, spot.y, width, size + 3.0),
      is_buried: is_covered and lens.projection == :globe,
    }

    some(Tag { home, depth: spot.depth, is_covered })
  })
}

fn nudged(lens: Lens, rect: Rect) -> List<Rect> {
  size = font_size(lens)
  nudges.map(((across, down)) => rect.moved(across * size, down * size))
}

fn is_on_planet(lens: Lens, rect: Rect) -> Bool {
  [rect.left, rect.right].all(x => [rect.top, rect.bottom].all(y => lens.reach(x, y) < 1.0))
}

// A name that has moved is still plainly its continent's, if its middle is on that land.
fn belongs_to(shore: [Vector], lens: Lens, rect: Rect) -> Bool {
  is_on_planet(lens, rect) and outline.encloses(shore, lens.place_at(rect.x(), rect.y()))
}

// How much of a rectangle is off the canvas or under something.
fn hidden_area(rect: Rect, room: Room, covers: [Rect]) -> F64 {
  canvas = Rect { left: 0.0, top: 0.0, right: room.width, bottom: room.height }
  rect.shared_area(rect)
    - rect.shared_area(canvas)
    + math.sum_of(covers, cover => rect.shared_area(cover))
}

// A pinned landmass has one pin. It goes where most of it shows, and then by the plainest name.
fn stand_pin(scene: Scene, members: [Tag], everyone: [Tag], covers: [Rect]) -> Label? {
  (lens, room) = (scene.camera.lens(), scene.camera.room)
  choices = members.filter_map(tag => {
    is_plain = tag.depth > names_show_above and hidden_area(tag.home.rect, room, covers) == 0.0
    ranked = stands(lens, tag.home.rect).map(((rect, order)) => {
      (hidden, in_the_way) =
        (hidden_area(rect, room, covers), everyone.count(other => not other.home.rect.misses(rect)))
      bearer = (not is_plain, tag.is_covered, -min(tag.depth, 0.5))
      stand = (order, not is_on_planet(lens, rect), in_the_way)
      (Label { ..tag.home, rect }, (tag.home.is_buried, hidden, bearer, stand))
    })

    ranked.min_by(choice => choice.1)
  })

  (try choices.min_by(choice => choice.1)).0
}

// Where a pin may stand, and in what order: above or below its name, to one side, or anywhere that
// the name could go. There it's no taller than the name, so it has room wherever that has.
fn stands(lens: Lens, name: Rect) -> List<(Rect, Int)> {
  (width, height) = (font_size(lens) * 1.04, font_size(lens) * 1.41)
  pin = Rect.around(name.x(), name.y(), width, height)
  beside = [
    (Rect { ..pin, top: name.top - height, bottom: name.top }, 0),
    (Rect { ..pin, top: name.bottom, bottom: name.bottom + height }, 0),
    (Rect { ..pin, left: name.right, right: name.right + width }, 1),
    (Rect { ..pin, left: name.left - width, right: name.left }, 1),
  ]

  beside + nudged(lens, Rect { ..name, left: pin.left, right: pin.right }).map(rect => (rect, 2))
}
