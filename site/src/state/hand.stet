// Works out what the pointers on the globe are doing. A press on a knob or on land that isn't
// pinned takes hold of it, and a press anywhere else rolls the globe.
import extra/gestures
import ../sphere/room { Room }
import ../sphere/rotation { Rotation }
import ../sphere/vector { Vector }
import ./puzzle
import ./viewpoint

const spin_per_wheel_pixel = 0.0015

pub type Handle = land | knob

// `anchor` is the ancient place that stays under the pointer, and `before` the pose to go back to
// if the move is interrupted. `others` are the fingers that have come down since.
data Grip {
  handle: Handle,
  fragment: Size,
  pointer: PointerEvent,
  anchor: Vector,
  before: Rotation,
  has_moved: Bool = false,
  others: List<PointerEvent> = [],
}

// The direction of the line from the first finger to the second, if there are just two.
fn Grip.bearing(self) -> F64? {
  [second] = @others else return none
  (@pointer.y - second.y).atan2(second.x - @pointer.x)
}

// Notes where a pointer is.
fn Grip.track(edit self, event: PointerEvent) {
  if event.id == @pointer.id {
    @pointer = event
    @has_moved = true
  } else {
    @others = @others.filter(other => other.id != event.id) + [event]
  }
}

var grip: Grip? = none
var pointers = gestures.Pointers.new()
var flick = gestures.Flick.new()

// The pinned land that the last press came down on, which it selects if it turns out to be a tap.
var pressed_pinned: Size? = none

pub var hovered: Handle? = none
pub live held = @grip?.fragment
pub live would_lock = @held is some(fragment) and puzzle.game.would_lock(fragment)

fn place_under(event: PointerEvent) -> Vector { viewpoint.camera.lens().place_at(event.x, event.y) }

fn is_on_far_side(event: PointerEvent) -> Bool {
  viewpoint.camera.far_side() is some(small) and small.reach(event.x, event.y) <= 1.0
}

fn handle_under(event: PointerEvent) -> (Handle, Size)? {
  (game, lens) = (puzzle.game, viewpoint.camera.lens())
  if game.board.is_whole() or is_on_far_side(event) { return none }
  is_inside = lens.reach(event.x, event.y) <= 1.0
  land = if is_inside { game.fragment_at(place_under(event), puzzle.selected) } else { none }
  if puzzle.movable is some(selected) {
    // Land is small on the map, so there a knob's margin reaches only over the sea.
    has_margin = lens.projection == :globe or (is_inside and land is none)
    carried = lens.carrying(game.board.pose(selected))
    if game.dial(selected).has_knob_at(carried, event.x, event.y, has_margin) {
      return (:knob, selected)
    }
  }

  (:land, try land)
}

pub fn press(event: PointerEvent) {
  if event.button != 0 { return }
  @pointers.press(event)
  @flick = gestures.Flick.new()
  if not is_squaring_map() { viewpoint.set_course(:still) }
  @pressed_pinned = none
  if @grip is not none { steer(event) } else if @pointers.count() == 1 { take_hold(event) }
}

// The map's glide to the film's view isn't stopped by a tap, but only by a roll.
fn is_squaring_map() -> Bool {
  viewpoint.projection == :map
    and puzzle.game.board.is_whole()
    and viewpoint.camera.course is :gliding(_)
}

fn take_hold(event: PointerEvent) {
  (handle, fragment) = handle_under(event) else return
  if puzzle.game.is_pinned(fragment) {
    @pressed_pinned = fragment
    return
  }

  before = puzzle.game.board.pose(fragment)
  @grip = Grip {
    handle,
    fragment,
    pointer: event,
    anchor: before.inverse().apply(place_under(event)),
    before,
  }

  puzzle.select(fragment)
}

pub fn move(event: PointerEvent) {
  if @pointers.count() == 0 {
    @hovered = match handle_under(event) {
      some((handle, fragment)) if not puzzle.game.is_pinned(fragment) => handle
      else => none
    }
  }

  motion = @pointers.move(event) else return
  if @grip is not none { return steer(event) }
  if is_squaring_map() { viewpoint.set_course(:still) }
  @flick.add(motion, event.time_stamp)
  viewpoint.roll(viewpoint.camera.lens().roll_of(motion.x, motion.y, motion.dx, motion.dy))
  viewpoint.zoom_by(motion.scale)
}

// Land turns by just what this one event changes, so no turn is saved up for a later one.
fn steer(event: PointerEvent) {
  before = @grip else return
  var after = copy before
  after.track(event)
  @grip = after
  match after.handle {
    :land => {
      follow_pointer()
      if (before.bearing(), after.bearing()) is (some(from), some(to)) { swing(to - from) }
    }
    :knob => {
      (from, to) = (place_under(before.pointer), place_under(after.pointer))
      middle = puzzle.game.middle_of_group(after.fragment)
      puzzle.spin(after.fragment, middle.turn_between(from, to))
    }
  }
}

fn follow_pointer() {
  Grip { fragment, pointer, anchor, .. } = @grip else return
  from = puzzle.game.board.pose(fragment).apply(anchor)
  puzzle.shift(fragment, Rotation.between(from, place_under(pointer)))
}

pub fn lift(event: PointerEvent) {
  is_tap = @pointers.lift(event)
  if edit @grip is some(grip) { grip.others.retain(other => other.id != event.id) }
  if @grip is some(grip) {
    if grip.pointer.id != event.id { return }
    let_go()
    puzzle.settle(grip.fragment)
  } else if is_tap and is_on_far_side(event) {
    viewpoint.set_course(:gliding(viewpoint.camera.lens().from_behind().turn))
  } else if is_tap {
    // A key may have made the landmass whole since the press.
    puzzle.select(if puzzle.game.board.is_whole() { none } else { @pressed_pinned })
  } else if @pointers.count() == 0 and @flick.speed(event.time_stamp) is some((across, down)) {
    viewpoint.flick(event.x, event.y, across * 1000.0, down * 1000.0)
  }
}

// Any finger that's still down is forgotten too, so that it doesn't start to roll the globe.
fn let_go() {
  @grip = none
  @pointers = gestures.Pointers.new()
  @flick = gestures.Flick.new()
}

// Puts back whatever is being moved.
pub fn cancel() {
  if @grip is some(grip) { puzzle.place(grip.fragment, grip.before) }
  let_go()
}

// A button that's let go in another window may never be reported.
task cancel_on_leaving {
  loop {
    await Window.wait_for(["blur"])
    cancel()
  }
}

pub fn wheel(event: PointerEvent) {
  if @grip is not none {
    swing(-event.dy * spin_per_wheel_pixel)
  } else {
    viewpoint.zoom_by(gestures.wheel(event, always_zooms: true).scale)
  }
}

// Turns land that's being carried about the place by which it's held.
pub fn swing(angle: F64) {
  Grip { handle, fragment, pointer, .. } = @grip else return
  if handle == :land {
    puzzle.shift(fragment, Rotation.about(place_under(pointer), angle))
  }
}

// The planet shifts to suit the window and the bar, which is none of the hand's doing. So it also
// rolls, to keep the same place under the pointer, and the land that's held has nothing to follow.
pub fn make_room(room: Room) {
  before = viewpoint.camera.lens()
  viewpoint.resize(room)
  if @grip is some(grip) and viewpoint.camera.lens() != before {
    was_under = before.place_at(grip.pointer.x, grip.pointer.y)
    viewpoint.turn_planet(Rotation.between(was_under, place_under(grip.pointer)))

    // The edge may have come to the pointer, and mustn't carry the land off until that moves.
    @grip = Grip { ..grip, has_moved: false }
  }
}

// Land that's held at the edge rolls the globe under itself, so it can be carried to the far side.
pub fn advance(seconds: F64) {
  Grip { handle, fragment, pointer, anchor, has_moved, .. } = @grip else return
  if handle != :land { return }
  if has_moved and viewpoint.camera.pull_at(pointer.x, pointer.y) is some(pull) {
    viewpoint.roll(pull * seconds)
  }

  // A zoom changes what's under a still pointer too.
  if puzzle.game.board.pose(fragment).apply(anchor).angle_to(place_under(pointer)) > 1e-6 {
    follow_pointer()
  }
}
