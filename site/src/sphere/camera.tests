import ./lens { Spot }
import ./samples { Degrees, Place, Turn }

type Pixels = Int where 200 <= it <= 4000
type ZoomPercent = Int where 100 <= it <= 300

data Framing { width: Pixels, height: Pixels, zoom: ZoomPercent, turn: Turn }

fn Framing.camera(self) -> Camera {
  Camera {
    room: Room.bare(F64(@width), F64(@height)),
    zoom: F64(@zoom) / 100.0,
    turn: @turn.rotation(),
  }
}

// Where a place is drawn, once the camera has come to rest.
fn final_spot(take moving: Camera, place: Vector) -> Spot {
  while moving.course != :still { moving.advance(0.1) }

  moving.lens().spot(place)
}

fn is_on_canvas(shown: Camera, place: Vector) -> Bool {
  spot = final_spot(shown, place)
  spot.depth > 0.5
    and 0.1 < spot.x / shown.room.width < 0.9
    and 0.1 < spot.y / shown.room.height < 0.9
}

test "a place that's kept in sight is well inside the canvas" (framing: Framing, at: Place) {
  var shown = framing.camera()
  shown.keep_in_sight(at.vector())
  expect is_on_canvas(shown, at.vector())
}

test "the globe stays still for a place near the middle of the canvas" (framing: Framing) {
  var shown = framing.camera()
  lens = shown.lens()
  shown.keep_in_sight(
    lens.place_at(lens.x + min(shown.room.width, shown.room.height) / 4.0, lens.y)
  )
  expect shown.course == :still
}

test "a look along a way shows its start, and leans toward its end" (
  framing: Framing,
  start: Place,
  end: Place,
) {
  (from, to) = (start.vector(), end.vector())
  var shown = framing.camera()
  shown.look_along(from, to)
  expect is_on_canvas(shown, from)
  if from.angle_to(to) > 0.01 { expect final_spot(shown, to).depth > from.dot(to) }
}

test "a look along the way to the opposite place leans too" {
  var shown = Camera { room: Room.bare(200.0, 200.0) }
  shown.look_along(front, front * -1.0)
  expect is_on_canvas(shown, front) and final_spot(shown, front * -1.0).depth > -0.9
}

fn Framing.map(self) -> Camera { Camera { ..@camera(), projection: :map } }

test "the sea that's dragged on the map stays under the pointer" (
  framing: Framing,
  start: Place,
  end: Place,
) {
  var shown = framing.map()
  lens = shown.lens()
  (from, to) = (lens.spot(start.vector()), lens.spot(end.vector()))
  if max(lens.reach(from.x, from.y), lens.reach(to.x, to.y)) > 0.9999 { return }
  shown.roll(lens.roll_of(to.x, to.y, to.x - from.x, to.y - from.y))
  held = shown.lens().spot(start.vector())
  expect (held.x - to.x).hypot(held.y - to.y) < 0.01
}

test "the sea that's flicked on the map goes on the same way" (
  framing: Framing,
  at: Place,
  heading: Degrees,
) {
  var shown = framing.map()
  from = shown.lens().spot(at.vector())
  if shown.lens().reach(from.x, from.y) > 0.9 { return }
  (across, down) = (F64(heading).to_radians().cos(), F64(heading).to_radians().sin())
  shown.flick(from.x, from.y, 100.0 * across, 100.0 * down)
  shown.advance(0.005)
  to = shown.lens().spot(at.vector())
  expect (to.x - from.x - 0.5 * across).hypot(to.y - from.y - 0.5 * down) < 0.05
}

test "a pointer at any part of the map's edge draws the sea under it inward" (
  framing: Framing,
  heading: Degrees,
) {
  var shown = Camera { ..framing.map(), zoom: 1.0 }
  lens = shown.lens()
  (across, down) = (
    F64(heading).to_radians().cos() * lens.half_width(),
    F64(heading).to_radians().sin() * lens.half_height(),
  )
  expect shown.pull_at(lens.x + 0.9 * across, lens.y + 0.9 * down) is none
  (x, y) = (lens.x + 0.99 * across, lens.y + 0.99 * down)
  shown.roll((shown.pull_at(x, y) else panic("no pull")) * 0.1)
  moved = shown.lens().spot(lens.place_at(x, y))
  expect lens.reach(moved.x, moved.y) < 0.98 and (moved.x - x).abs() < 0.1 * lens.half_width()
}

table Arrow | across: F64 | downward: F64 {
  left      | -1.0        | 0.0
  right     | 1.0         | 0.0
  up        | 0.0         | -1.0
  down      | 0.0         | 1.0
}

test "on the map an arrow slides land a full step the way that it points, wherever it lies" (
  framing: Framing,
  at: Place,
  arrow: Arrow,
) {
  shown = framing.map()
  (lens, place) = (shown.lens(), shown.turn.inverse().apply(at.vector()))
  slid = shown.slide(place, arrow.across, arrow.downward, 0.05).apply(place)
  expect slid.angle_to(place).is_near(0.05, 0.001)

  // Land that's on the edge, or that goes over it, is for the next test.
  (from, to) = (lens.spot(place), lens.spot(slid))
  (across, down) = ((to.x - from.x) / lens.radius, (to.y - from.y) / lens.radius)
  if lens.reach(from.x, from.y) > 0.998
      or lens.reach(
        from.x + arrow.across * lens.radius * 0.15,
        from.y + arrow.downward * lens.radius * 0.15,
      ) > 1.0 {
    return
  }

  var followed = Camera { ..shown, zoom: 1.0 }
  followed.follow_slide(place, slid, arrow.downward)
  expect followed.course == :still
  ahead = across * arrow.across + down * arrow.downward
  expect ahead > 0.015 and (across * arrow.downward - down * arrow.across).abs() < 0.05 * ahead
}

test "an arrow that's held down takes land over the map's edge, and never gets stuck" (
  framing: Framing,
  at: Place,
  arrow: Arrow,
) {
  var shown = Camera { ..framing.map(), zoom: 1.0 }
  var place = shown.turn.inverse().apply(at.vector()), trail = List<Vector>()
  for _ in 0..60 {
    trail.push(place)
    place = shown.slide(place, arrow.across, arrow.downward, 0.05).apply(place)
    shown.follow_slide(trail[trail.size - 1], place, arrow.downward)
  }

  expect trail[40..].any(passed => passed.angle_to(place) > 0.15)
  if arrow.downward == 0.0 { expect shown.course == :still }
}

test "a place that's kept in sight on the map is on the canvas" (framing: Framing, at: Place) {
  var shown = framing.map()
  shown.keep_in_sight(at.vector())
  if framing.zoom == 100 { expect shown.course == :still }
  spot = final_spot(shown, at.vector())
  expect 0.0 <= spot.x <= shown.room.width and 0.0 <= spot.y <= shown.room.height
}

test "a map that has been zoomed in and out again doesn't follow land that's near its side" {
  var shown = Camera { room: Room.bare(940.0, 800.0), projection: :map }
  for scale in [2.0, 0.5] { shown.zoom_by(scale.sqrt()) }
  shown.keep_in_sight(Vector.at(0.0, 2.8))
  expect shown.zoom > least_zoom and shown.course == :still
  shown.zoom_by(1.25)
  shown.keep_in_sight(Vector.at(0.0, 2.8))
  expect shown.course != :still
}

test "on the map, a look along a way shows its start, and the way doesn't cross the edge" (
  framing: Framing,
  start: Place,
  end: Place,
) {
  (from, to) = (start.vector(), end.vector())
  var shown = framing.map()
  shown.look_along(from, to)
  expect is_on_canvas(shown, from)
  way = List.filled_by(
    41,
    i => Rotation.about(from.axis_toward(to), from.angle_to(to) * F64(i) / 40.0).apply(from),
  )
  expect oval.parts(way.map(place => shown.final_turn().apply(place))).size == 1
}

test "land that slides down past the foot of the map is followed" {
  var shown = Camera { room: Room.bare(200.0, 200.0), projection: :map }
  var place = Vector.at(0.0, 0.122)
  for _ in 0..60 {
    before = place
    place = shown.slide(place, 0.0, 1.0, 0.05).apply(place)
    shown.follow_slide(before, place, 1.0)
  }

  expect place.angle_to(front) > 2.5
}
