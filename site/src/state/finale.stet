// Plays the breakup, once the landmass is whole.
import ../rules/film { Film }
import ../sphere/camera { glide_rate }
import ../sphere/rotation { Rotation }
import ../sphere/vector { right, up }
import ./puzzle
import ./viewpoint

// How far round the equator the globe follows the fragments that go east, and how far it's tipped.
// The map does neither.
const camera_travel = 2.2
const camera_tilt = 0.12

pub var showing: Film? = none

// The lines of latitude and longitude, as they swing into place under the landmass.
pub var grid = Rotation.identity()

// How far the globe has turned to follow the drift, or would have if it were showing.
var followed = 0.0

task begin_when_whole {
  run while puzzle.game.board.is_whole() and @showing is none

  await sleep(1200ms)  // This lets the last seam close.

  // The landmass may have been built anywhere, and the film starts from its ancient place. Turning
  // the camera and the grid to match hides that jump.
  built_at = puzzle.game.board.pose(0)
  viewpoint.turn_planet(built_at)
  @grid = built_at.inverse()
  @showing = Film()
  face_landmass()
}

pub fn stop() {
  @showing = none
  @grid = Rotation.identity()
}

fn face_landmass() {
  @followed = 0.0
  viewpoint.set_course(
    :gliding(if viewpoint.projection == :globe { globe_lead() } else { Rotation.identity() })
  )
}

// Whether the map is gliding to the film's view, which a mere tap mustn't leave askew.
pub fn is_squaring_map() -> Bool {
  viewpoint.projection == :map
    and puzzle.game.board.is_whole()
    and viewpoint.camera.course is :gliding(_)
}

// The turn by which the globe's view of the film differs from the map's.
fn globe_lead() -> Rotation {
  Rotation.about(up, @followed).then(Rotation.about(right, camera_tilt))
}

// Suits the camera to the view that has just been chosen. The player's own rolls are kept.
pub fn follow_switch() {
  if @showing is none { return }
  viewpoint.turn_planet(
    if viewpoint.projection == :globe { globe_lead() } else { globe_lead().inverse() }
  )
}

pub fn seek(million_years_gone: Int) {
  before = @showing else return
  var after = copy before
  after.seek(million_years_gone)
  @showing = after
  follow_drift(before.time, after.time)
}

pub fn toggle() {
  if edit @showing is some(reel) { reel.toggle() }
  if @showing is some(reel) and reel.is_opening() { face_landmass() }
}

pub fn advance(seconds: F64) {
  before = @showing else return
  var after = copy before
  after.advance(seconds)
  @showing = after
  @grid = @grid.eased_toward(Rotation.identity(), glide_rate * seconds)
  if after.is_opening() { viewpoint.zoom_by((-2.0 * seconds).exp()) }
  follow_drift(before.time, after.time)
}

// Takes the globe along from one time in the film to another, which may be earlier.
fn follow_drift(from: F64, to: F64) {
  if from == to or Window.matches_media("(prefers-reduced-motion: reduce)") { return }
  step = camera_travel * (from.powi(2) - to.powi(2))
  @followed += step
  if viewpoint.projection == :globe { viewpoint.turn_planet(Rotation.about(up, step)) }
}
