// Arranges one frame's names and pins so that no name overlaps another or a pin, and paints them.
import ../planet/planet { Planet }
import ../sphere/outline { encloses }
import ../sphere/rect { Rect }
import ./name_tags { NameTag, is_on_planet, nudged, presence }
import ./paths { Pen }
import ./pins
import ./scene { Scene }

// When a label is painted. A name goes with its layer of land, and so does a pin whose continent is
// buried. Nothing on the planet hides any other pin.
pub type Tier = on_layer(Size) | on_top

// A name or a pin. `rect` holds all of it, with its halo.
pub data Label { fragment: Size, rect: Rect, tier: Tier }

// No name lies over a pin or another name.
pub type Labels { pub readonly pins: List<Label>, pub readonly names: List<Label> }
  claim every name in @names {
    every pin in @pins { is_beside(name.rect, pin.rect) }
  }
  claim every later in 0..@names.size {
    every earlier in 0..later { is_beside(@names[earlier].rect, @names[later].rect) }
  }

spec fn is_beside(a: Rect, b: Rect) -> Bool {
  a.right <= b.left or b.right <= a.left or a.bottom <= b.top or b.bottom <= a.top
}

fn Labels.has_room_for(self, rect: Rect) -> Bool {
  @pins.all(pin => pin.rect.misses(rect)) and @names.all(name => name.rect.misses(rect))
}

// Returns false if there's no room for it.
fn Labels.add_name(edit self, name: Label) -> Bool {
  claim identical(@pins, old @pins)  // No pin gives way to a name.

  if not @has_room_for(name.rect) { return false }
  @names.push(name)
  true
}

// Pins are placed first. Every name that has room at its usual place then gets it, before any
// crowded one is nudged. `widths` has the width of each fragment's name, in the frame's font.
pub fn arrange(planet: Planet, scene: Scene, widths: [F64]) -> Labels {
  top_down = List
    .filled_by(scene.layers.size, layer => name_tags.on_layer(planet, scene, widths, layer))
    .reversed()
  var labels = Labels { pins: pins.stand_all(scene, top_down), names: [] }
  var crowded = List<NameTag>()
  for tag in by_precedence(top_down.flat_map(tags => tags), labels.pins) {
    if not labels.add_name(name_at(tag, tag.rect)) and tag.exposure != :buried { crowded.push(tag) }
  }

  for tag in crowded {
    if labels.nearest_room_for(tag, scene) is some(rect) { _ = labels.add_name(name_at(tag, rect)) }
  }

  labels
}

fn name_at(tag: NameTag, rect: Rect) -> Label {
  Label { fragment: tag.fragment, rect, tier: :on_layer(tag.layer) }
}

// Why a name should give way to another. Each field counts only if those above it are tied.
data Deference is Ordered { is_buried: Bool, lacks_pin: Bool, faintness: F64 }

// The legible names, in the order that they get their places. Those that tie keep their order.
fn by_precedence(tags: [NameTag], standing: [Label]) -> List<NameTag> {
  tags.filter(tag => tag.is_legible()).sorted_by(tag => Deference {
    is_buried: tag.exposure == :buried,
    lacks_pin: not standing.any(pin => pin.fragment == tag.fragment),
    faintness: -presence(tag.depth),
  })
}

// A name that has moved is still plainly its continent's, so long as its middle is on that land.
fn Labels.nearest_room_for(self, tag: NameTag, scene: Scene) -> Rect? {
  lens = scene.camera.lens().carrying(scene.poses[tag.fragment])
  nudged(lens, tag.rect).first_where(rect => {
    @has_room_for(rect)
      and is_on_planet(lens, rect)
      and encloses(scene.shores[tag.fragment], lens.place_at(rect.x(), rect.y()))
  })
}

// How opaque a label is. A name's halo fades further, since it hides more of a clue than the
// letters do, and is laid twice where two letters meet.
pub table Strength | letters: F64 | halo: F64 | pin: F64 {
  full             | 1.0          | 1.0       | 1.0
  faded            | 0.65         | 0.32      | 0.5
}

// Paints those of the labels that are in this tier.
pub fn Labels.paint(self, pen: Pen, planet: Planet, scene: Scene, tier: Tier) {
  (lens, strength) = (scene.camera.lens(), if scene.is_holding { Strength.faded } else { :full })
  for pin in @pins {
    if pin.tier == tier { pins.draw(pen, pin.rect, strength) }
  }

  for name in @names {
    if name.tier != tier { continue }
    carried = lens.carrying(scene.poses[name.fragment])
    name_tags.draw(pen, carried, planet.fragments[name.fragment], name.rect, strength)
  }
}
