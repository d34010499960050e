// Works out what the pointers on the globe are doing. A press on land takes hold of it, and a press
// anywhere else rolls the globe.
import extra/gestures
import ../sphere/rotation { Rotation }
import ../sphere/vector { Vector }
import ./puzzle
import ./viewpoint

// `anchor` is the ancient place that stays under the pointer, and `before` the pose to go back to
// if the move is interrupted.
data Grip {
  fragment: Size,
  pointer: PointerEvent,
  anchor: Vector,
  before: Rotation,
  has_moved: Bool = false,
}

var grip: Grip? = none
var pointers = gestures.Pointers.new()
var flick = gestures.Flick.new()

pub live held = @grip?.fragment

fn place_under(event: PointerEvent) -> Vector { viewpoint.camera.lens().place_at(event.x, event.y) }

fn fragment_under(event: PointerEvent) -> Size? {
  if viewpoint.camera.lens().reach(event.x, event.y) > 1.0 { return none }
  puzzle.game.fragment_at(place_under(event), puzzle.selected)
}

pub fn press(event: PointerEvent) {
  if event.button != 0 { return }
  @pointers.press(event)
  @flick = gestures.Flick.new()
  viewpoint.set_course(:still)
  if @pointers.count() == 1 { take_hold(event) }
}

fn take_hold(event: PointerEvent) {
  fragment = fragment_under(event) else return
  before = puzzle.game.board.pose(fragment)
  @grip = Grip {
    fragment,
    pointer: event,
    anchor: before.inverse().apply(place_under(event)),
    before,
  }

  puzzle.select(fragment)
}

pub fn move(event: PointerEvent) {
  motion = @pointers.move(event) else return
  if @grip is some(grip) {
    if grip.pointer.id == event.id { @grip = Grip { ..grip, pointer: event, has_moved: true } }
    follow_pointer()
  } else {
    @flick.add(motion, event.time_stamp)
    viewpoint.roll(motion.dx, motion.dy)
    viewpoint.zoom_by(motion.scale)
  }
}

fn follow_pointer() {
  Grip { fragment, pointer, anchor, .. } = @grip else return
  from = puzzle.game.board.pose(fragment).apply(anchor)
  puzzle.shift(fragment, Rotation.between(from, place_under(pointer)))
}

pub fn lift(event: PointerEvent) {
  is_tap = @pointers.lift(event)
  if @grip is some(grip) {
    if grip.pointer.id != event.id { return }
    let_go()
    puzzle.settle(grip.fragment)
  } else if is_tap {
    puzzle.select(none)
  } else if @flick.speed(event.time_stamp) is some((across, down)) {
    viewpoint.set_course(:coasting(across * 1000.0, down * 1000.0))
  }
}

// Any finger that's still down is forgotten too, so that it doesn't start to roll the globe.
fn let_go() {
  @grip = none
  @pointers = gestures.Pointers.new()
}

// Puts back whatever is being moved.
pub fn cancel() {
  if @grip is some(grip) { puzzle.place(grip.fragment, grip.before) }
  let_go()
}

// A button that's let go in another window may never be reported.
task cancel_on_leaving {
  loop {
    await Window.wait_for(["blur"])
    cancel()
  }
}

pub fn wheel(event: PointerEvent) {
  viewpoint.zoom_by(gestures.wheel(event, always_zooms: true).scale)
}

// Land that's held at the edge rolls the globe under itself, so it can be carried to the far side.
pub fn advance(seconds: F64) {
  Grip { pointer, has_moved, .. } = @grip else return
  (across, down) = viewpoint.camera.pull_at(pointer.x, pointer.y) else return
  if not has_moved { return }
  viewpoint.roll(across * seconds, down * seconds)
  follow_pointer()
}
