// A pinned landmass's one pin: how large it is, where it stands, and how it's drawn.
import browser
import math
import ../sphere/lens { Lens }
import ../sphere/rect { Rect }
import ../sphere/room { Room }
import ./labels { Label, Strength, Tier }
import ./name_tags { NameTag, font_size, is_on_planet, nudged }
import ./paths { Pen, fill, stroke }
import ./scene { Scene }

// An SVG path, and its size once it has its halo.
const shape = "M-4.5-9H4.5V-6H3V-1.5L6 2V3.5H-6V2L-3-1.5V-6H-4.5ZM0 3.5V9"
const halo = 4.5
const shape_width = 12.0 + halo
const shape_height = 18.0 + halo

// A pin grows with the names, and the shape suits a font of 16 pixels. So these are in units of the
// font's size, rounded up to a hundredth.
const usual_width = (shape_width / 16.0 * 100.0).ceil() / 100.0
const usual_height = (shape_height / 16.0 * 100.0).ceil() / 100.0

// At this depth a name faces the viewer well enough, and any more is no better.
const ample_depth = 0.5

// How a pin may stand by its name, best first.
type Stand = above_or_below | beside | instead

// What's wrong with a place for a pin. Each field counts only if those above it are tied, so a pin
// goes where most of it shows, then by the plainest name, and then where it stands best.
data Drawbacks is Ordered {
  is_buried: Bool,
  hidden_area: F64,
  is_name_obscured: Bool,
  is_overlaid: Bool,
  slant: F64,
  stand: Int,
  is_off_planet: Bool,
  names_in_the_way: Int,
}

data Choice { pin: Label, drawbacks: Drawbacks }

// Takes each landmass's tags from the top layer down, and returns the pins in the order to draw
// them. Each keeps clear of those on higher land, and goes under them if it can't.
pub fn stand_all(scene: Scene, landmasses: [List<NameTag>]) -> List<Label> {
  everyone = landmasses.flat_map(tags => tags)
  var standing = List<Label>()
  for tags in landmasses {
    pinned = tags.filter(tag => scene.is_pinned[tag.fragment])
    covers = scene.covers() + standing.map(pin => pin.rect)
    choices = pinned.flat_map(tag => choices_by(tag, scene, everyone, covers))
    best = choices.min_by(choice => choice.drawbacks) else continue
    standing.insert(0, best.pin)
  }

  standing
}

// Every place by one name where a pin could stand.
fn choices_by(tag: NameTag, scene: Scene, everyone: [NameTag], covers: [Rect]) -> List<Choice> {
  (lens, room) = (scene.camera.lens(), scene.camera.room)
  is_buried = tag.exposure == :buried
  tier: Tier = if is_buried { :on_layer(tag.layer) } else { :on_top }
  is_name_obscured = not tag.is_legible() or hidden_area(tag.rect, room, covers) != 0.0
  stands(lens, tag.rect).map(((rect, stand)) => Choice {
    pin: Label { fragment: tag.fragment, rect, tier },
    drawbacks: Drawbacks {
      is_buried,
      hidden_area: hidden_area(rect, room, covers),
      is_name_obscured,
      is_overlaid: tag.exposure == :overlaid,
      slant: -min(tag.depth, ample_depth),
      stand: Int(stand),
      is_off_planet: not is_on_planet(lens, rect),
      names_in_the_way: everyone.count(other => not other.rect.misses(rect)),
    },
  })
}

// A pin that stands instead of its name is no taller than the name, so it has room wherever that
// could go.
fn stands(lens: Lens, name: Rect) -> List<(Rect, Stand)> {
  (width, height) = (font_size(lens) * usual_width, font_size(lens) * usual_height)
  pin = Rect.around(name.x(), name.y(), width, height)
  shrunk = Rect { ..name, left: pin.left, right: pin.right }
  around = [
    (Rect { ..pin, top: name.top - height, bottom: name.top }, Stand.above_or_below),
    (Rect { ..pin, top: name.bottom, bottom: name.bottom + height }, Stand.above_or_below),
    (Rect { ..pin, left: name.right, right: name.right + width }, Stand.beside),
    (Rect { ..pin, left: name.left - width, right: name.left }, Stand.beside),
  ]

  around + nudged(lens, shrunk).map(rect => (rect, Stand.instead))
}

// How much of a rectangle is off the canvas or under something.
fn hidden_area(rect: Rect, room: Room, covers: [Rect]) -> F64 {
  canvas = Rect { left: 0.0, top: 0.0, right: room.width, bottom: room.height }
  rect.shared_area(rect)
    - rect.shared_area(canvas)
    + math.sum_of(covers, cover => rect.shared_area(cover))
}

// The pin is scaled to the rectangle's height.
pub fn draw(pen: Pen, rect: Rect, strength: Strength) {
  (path, scale) = (paths.symbol(shape), (rect.bottom - rect.top) / shape_height)
  pen.save()
  pen.global_alpha = strength.pin
  pen.translate(rect.x(), rect.y())
  pen.scale(scale, scale)
  stroke(pen, path, "#fffaf0", halo)
  fill(pen, path, "#d6362b")
  stroke(pen, path, "#2b2a20", 1.3)
  pen.restore()
}
