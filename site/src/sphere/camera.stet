// How the player is looking at the planet, as a globe or as a map.
import math
import ./lens { Lens, Projection }
import ./oval
import ./room { Room, widest }
import ./rotation { Rotation }
import ./vector { Vector, front, right, up }

pub const least_zoom = 1.0
pub const most_zoom = 3.0

pub const glide_rate = 4.5

// What the planet does when it's left alone. It coasts by so much of a roll each second.
pub type Course = still | coasting(speed: Vector) | gliding(to: Rotation)

pub data Camera {
  room: Room = Room.bare(1.0, 1.0),
  projection: Projection = :globe,
  zoom: F64 = 1.0,
  turn: Rotation = Rotation.identity(),
  course: Course = :still,
}

pub fn Camera.lens(self) -> Lens {
  (y, half_height) = @room.fit(@projection.aspect)
  radius = half_height / @projection.height * @zoom
  Lens { x: @room.width / 2.0, y, radius, turn: @turn, projection: @projection }
}

// Goes from the globe to the map or back, with the same place in the middle, the same way up.
pub fn Camera.switch(edit self) {
  claim @projection != old @projection
  claim identical(@turn, old @turn) and identical(@final_turn(), (old self).final_turn())

  @projection = @projection.other()
  if @course is :coasting(_) { @course = :still }
}

// A small globe in the corner, which shows the half that the large one hides.
pub fn Camera.far_side(self) -> Lens? {
  if @projection == :map { return none }
  radius = max(min(@room.width, @room.height) * 0.072, 1.0)
  foot = @room.height - max(108.0, @room.tallest_bar + 4.0)
  Lens { x: radius + 16.0, y: foot - radius, radius, turn: @turn }.from_behind()
}

pub fn Camera.zoom_by(edit self, scale: F64) {
  @zoom = (@zoom * scale).clamp(least_zoom, most_zoom)
}

// Turns the planet about an axis, whose length is how many pixels its surface moves by.
pub fn Camera.roll(edit self, by: Vector) {
  @turn = @turn.then(Rotation.about(by, by.length() / @lens().radius))
}

// Sets it coasting, after a hand that left this pixel at so many pixels a second.
pub fn Camera.flick(edit self, x: F64, y: F64, across: F64, down: F64) {
  @course = :coasting(@lens().roll_of(x, y, across / 1000.0, down / 1000.0) * 1000.0)
}

// Turns the planet under the camera. A glide's goal goes with it, or the glide would undo the turn.
pub fn Camera.turn_planet(edit self, by: Rotation) {
  @turn = by.then(@turn)
  if @course is :gliding(to) { @course = :gliding(by.then(to)) }
}

// The turn that it will have once any glide is over.
pub fn Camera.final_turn(self) -> Rotation {
  if @course is :gliding(to) { to } else { @turn }
}

pub fn Camera.look_at(edit self, place: Vector) {
  @course = :gliding(@turn.then(Rotation.between(@turn.apply(place), front)))
}

// The turn that slides land at a place by this angle, the way that an arrow points.
pub fn Camera.slide(self, place: Vector, across: F64, down: F64, angle: F64) -> Rotation {
  axis = match @projection {
    :globe => Vector { x: down, y: across }
    :map => oval.axis_along(@final_turn().apply(place), across, -down, angle)
  }

  Rotation.about(@final_turn().inverse().apply(axis), angle)
}

// Follows a place that's about to go out of sight, which nothing does on the unzoomed map.
pub fn Camera.keep_in_sight(edit self, place: Vector) {
  is_leaving = match @projection {
    :globe => @final_turn().apply(place).angle_to(front) > @angle_at(0.71)
    :map => @is_near_side(place)
  }

  if is_leaving { @look_at(place) }
}

// Land that slides off one side of the map goes on from the other. But land that slides off the top
// or the bottom would only hop from side to side there, so the map follows it.
pub fn Camera.follow_slide(edit self, from: Vector, to: Vector, down: F64) {
  lens = Lens { ..@lens(), turn: @final_turn() }
  (start, end) = (lens.spot(from), lens.spot(to))
  is_blocked = @projection == :map
    and down != 0.0
    and (end.y - start.y) * down < (end.x - start.x).abs() + 0.01 * lens.radius
  if is_blocked { @look_at(to) } else { @keep_in_sight(to) }
}

// Only a side of the canvas that the map runs past counts.
fn Camera.is_near_side(self, place: Vector) -> Bool {
  lens = Lens { ..@lens(), turn: @final_turn() }
  spot = lens.spot(place)
  headroom = min(lens.y, @room.height - @room.tallest_bar - lens.y)
  (lens.half_width() > lens.x and (spot.x - lens.x).abs() > 0.71 * lens.x)
    or (lens.half_height() > headroom and (spot.y - lens.y).abs() > 0.71 * headroom)
}

// Shows a place, and as much as possible of its way to another.
pub fn Camera.look_along(edit self, from: Vector, to: Vector) {
  lean = min(from.angle_to(to) / 2.0, @angle_at(0.56))
  @look_at(Rotation.about(from.axis_toward(to), lean).apply(from))
}

// How far round the globe it is to a pixel that's this share of the way to the unzoomed rim.
fn Camera.angle_at(self, share: F64) -> F64 { (share / @zoom).asin() }

// How much to roll each second, to show what lies beyond a pointer at the edge of the picture, or
// of the canvas if that's nearer. It's none for a pointer that's well inside.
pub fn Camera.pull_at(self, x: F64, y: F64) -> Vector? {
  lens = @lens()
  side = if @projection == :map { @room.width * widest } else { lens.x * 0.92 }
  across = (lens.x - x) / min(lens.half_width(), side)
  down = (lens.y - y) / min(lens.half_height(), lens.y * 0.92)
  reach = across.hypot(down)
  if not (reach > 0.95) { return none }
  axis = match @projection {
    :globe => Vector { x: down, y: across } / reach
    :map => lens.inward_axis(x, y)
  }

  axis * (min((reach - 0.95) * 12.0, 1.6) * lens.radius / @zoom)
}

pub fn Camera.advance(edit self, seconds: F64) {
  match @course {
    :still => {}
    :coasting(speed) => {
      @roll(speed * seconds)
      @course = if speed.length() < 8.0 {
        :still
      } else {
        :coasting(speed * (-4.0 * seconds).exp())
      }
    }
    :gliding(to) => {
      @turn = @turn.eased_toward(to, glide_rate * seconds)
      if @turn == to { @course = :still }
    }
  }
}

// The view, with north at the top, that shows as many of these places as it can.
pub fn best_view(places: [Vector]) -> Rotation {
  views = [0.3, -0.3].flat_map(tilt => {
    List.filled_by(
      24,
      i => Rotation.about(up, F64(i * 15).to_radians()).then(Rotation.about(right, tilt)),
    )
  })

  views.max_by(turn => math.sum_of(places, place => turn.apply(place).z.clamp(0.3, 0.7)))
    else Rotation.identity()
}
