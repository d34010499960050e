import ./lens { Spot }
import ./samples { Place, Turn }

type Pixels = Int where 200 <= it <= 4000
type ZoomPercent = Int where 100 <= it <= 300

data Framing { width: Pixels, height: Pixels, zoom: ZoomPercent, turn: Turn }

fn Framing.camera(self) -> Camera {
  Camera {
    room: Room { width: F64(@width), height: F64(@height) },
    zoom: F64(@zoom) / 100.0,
    turn: @turn.rotation(),
  }
}

// Where a place is drawn, once the camera has come to rest.
fn final_spot(take moving: Camera, place: Vector) -> Spot {
  while moving.course != :still { moving.advance(0.1) }

  moving.lens().spot(place)
}

fn is_on_canvas(shown: Camera, place: Vector) -> Bool {
  spot = final_spot(shown, place)
  spot.depth > 0.5
    and 0.1 < spot.x / shown.room.width < 0.9
    and 0.1 < spot.y / shown.room.height < 0.9
}

test "a place that's kept in sight is well inside the canvas" (framing: Framing, at: Place) {
  var shown = framing.camera()
  shown.keep_in_sight(at.vector())
  expect is_on_canvas(shown, at.vector())
}

test "the globe stays still for a place near the middle of the canvas" (framing: Framing) {
  var shown = framing.camera()
  lens = shown.lens()
  shown.keep_in_sight(
    lens.place_at(lens.x + min(shown.room.width, shown.room.height) / 4.0, lens.y)
  )
  expect shown.course == :still
}

test "a look along a way shows its start, and leans toward its end" (
  framing: Framing,
  start: Place,
  end: Place,
) {
  (from, to) = (start.vector(), end.vector())
  var shown = framing.camera()
  shown.look_along(from, to)
  expect is_on_canvas(shown, from)
  if from.angle_to(to) > 0.01 { expect final_spot(shown, to).depth > from.dot(to) }
}

test "a look along the way to the opposite place leans too" {
  var shown = Camera { room: Room { width: 200.0, height: 200.0 } }
  shown.look_along(front, front * -1.0)
  expect is_on_canvas(shown, front) and final_spot(shown, front * -1.0).depth > -0.9
}
