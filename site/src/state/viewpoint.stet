// Holds the camera.
import storage
import ../sphere/camera { Camera, Course, best_view }
import ../sphere/lens { Projection }
import ../sphere/room { Room }
import ../sphere/rotation { Rotation }
import ../sphere/vector { Vector }
import ./finale
import ./puzzle

// This is only read as the page opens, so a tab keeps its own view when another switches.
live last_chosen = storage.slot("view", Projection.globe)

pub var camera = Camera { projection: @last_chosen.value, turn: best_view(puzzle.game.centers()) }

pub fn reset() {
  @camera = Camera {
    room: @camera.room,
    projection: @camera.projection,
    turn: best_view(puzzle.game.centers()),
  }
}

pub live projection = @camera.projection

pub fn switch() {
  @camera.switch()
  @last_chosen.set(@camera.projection)
}

pub fn resize(room: Room) { @camera.room = room.after(@camera.room) }
pub fn zoom_by(scale: F64) { @camera.zoom_by(scale) }
pub fn roll(by: Vector) { @camera.roll(by) }
pub fn flick(x: F64, y: F64, across: F64, down: F64) { @camera.flick(x, y, across, down) }
pub fn look_at(place: Vector) { @camera.look_at(place) }
pub fn follow_slide(from: Vector, to: Vector, down: F64) { @camera.follow_slide(from, to, down) }
pub fn look_along(from: Vector, to: Vector) { @camera.look_along(from, to) }
pub fn turn_planet(by: Rotation) { @camera.turn_planet(by) }
pub fn set_course(course: Course) { @camera.course = course }

// What a hand does to the planet: it comes down, and may then roll it.
pub type Touch = press | roll

// A hand stops the planet as it comes down, unless the film has it wait for a roll.
pub fn interrupt(by: Touch) {
  stopping: Touch = if finale.is_squaring_map() { :roll } else { :press }
  if by == stopping { @camera.course = :still }
}

pub fn advance(seconds: F64) {
  if @camera.course != :still { @camera.advance(seconds) }
}
