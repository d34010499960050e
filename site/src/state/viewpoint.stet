// Holds the camera.
import ../sphere/camera { Camera, Course, best_view }
import ../sphere/room { Room }
import ../sphere/rotation { Rotation }
import ../sphere/vector { Vector }
import ./puzzle

pub var camera = Camera { turn: best_view(puzzle.game.centers()) }

pub fn reset() {
  @camera = Camera {
    room: @camera.room,
    turn: best_view(puzzle.game.centers()),
  }
}

pub fn resize(room: Room) { @camera.room = room.after(@camera.room) }
pub fn zoom_by(scale: F64) { @camera.zoom_by(scale) }
pub fn roll(across: F64, down: F64) { @camera.roll(across, down) }
pub fn look_at(place: Vector) { @camera.look_at(place) }
pub fn keep_in_sight(place: Vector) { @camera.keep_in_sight(place) }
pub fn look_along(from: Vector, to: Vector) { @camera.look_along(from, to) }
pub fn turn_planet(by: Rotation) { @camera.turn_planet(by) }
pub fn set_course(course: Course) { @camera.course = course }

pub fn advance(seconds: F64) {
  if @camera.course != :still { @camera.advance(seconds) }
}
