// Works out what the pointers on the canvas are doing. A press on a knob or on land that isn't
// pinned takes hold of it, and a press anywhere else rolls the planet.
import extra/gestures
import ../sphere/room { Room }
import ../sphere/rotation { Rotation }
import ../sphere/vector { Vector }
import ./puzzle
import ./viewpoint

const spin_per_wheel_pixel = 0.0015

pub type Handle = land | knob

// `anchor` is the ancient place that stays under the pointer, and `before` the pose to go back to
// if the move is interrupted. `others` are the fingers that have come down since. The planet's edge
// `can_pull` once the pointer has moved, but not if it's the edge that has come to the pointer.
data Grip {
  handle: Handle,
  fragment: Size,
  pointer: PointerEvent,
  anchor: Vector,
  before: Rotation,
  can_pull: Bool = false,
  others: List<PointerEvent> = [],
}

// The direction of the line from the first finger to the second, if there are just two.
fn Grip.bearing(self) -> F64? {
  [second] = @others else return none
  (@pointer.y - second.y).atan2(second.x - @pointer.x)
}

// Notes where a pointer is.
fn Grip.track(edit self, event: PointerEvent) {
  if event.id == @pointer.id {
    @pointer = event
    @can_pull = true
  } else {
    @others = @others.filter(other => other.id != event.id) + [event]
  }
}

// Forgets one of the other fingers.
fn Grip.without(self, lifted: PointerEvent) -> Grip {
  Grip { ..self, others: @others.filter(other => other.id != lifted.id) }
}

// What the latest press came down on. Pinned land can't be held, but a tap on it selects it.
type Hold = empty | on_pinned(Size) | gripping(Grip)

fn Hold.grip(self) -> Grip? {
  if self is :gripping(grip) { grip } else { none }
}

var hold = Hold.empty
var pointers = gestures.Pointers.new()
var flick = gestures.Flick.new()

pub var hovered: Handle? = none
pub live held = @hold.grip()?.fragment
pub live would_lock = @held is some(fragment) and puzzle.game.would_lock(fragment)

fn place_under(event: PointerEvent) -> Vector { viewpoint.camera.lens().place_at(event.x, event.y) }

fn is_on_far_side(event: PointerEvent) -> Bool {
  viewpoint.camera.far_side() is some(small) and small.reach(event.x, event.y) <= 1.0
}

fn handle_under(event: PointerEvent) -> (Handle, Size)? {
  (game, lens) = (puzzle.game, viewpoint.camera.lens())
  if game.board.is_whole() or is_on_far_side(event) { return none }
  is_inside = lens.reach(event.x, event.y) <= 1.0
  land = if is_inside { game.fragment_at(place_under(event), puzzle.selected) } else { none }
  if puzzle.movable is some(selected) {
    // Land is small on the map, so there a knob's margin reaches only over the sea.
    has_margin = lens.projection == :globe or (is_inside and land is none)
    carried = lens.carrying(game.board.pose(selected))
    if game.dial(selected).has_knob_at(carried, event.x, event.y, has_margin) {
      return (:knob, selected)
    }
  }

  (:land, try land)
}

pub fn press(event: PointerEvent) {
  if event.button != 0 { return }
  @pointers.press(event)
  @flick = gestures.Flick.new()
  viewpoint.interrupt(:press)
  if @hold is :gripping(grip) { return steer(grip, event) }
  @hold = if @pointers.count() == 1 { hold_under(event) } else { :empty }
  if @hold is :gripping(grip) { puzzle.select(grip.fragment) }
}

fn hold_under(event: PointerEvent) -> Hold {
  (handle, fragment) = handle_under(event) else return :empty
  if puzzle.game.is_pinned(fragment) { return :on_pinned(fragment) }
  before = puzzle.game.board.pose(fragment)
  anchor = before.inverse().apply(place_under(event))
  :gripping(Grip { handle, fragment, pointer: event, anchor, before })
}

pub fn move(event: PointerEvent) {
  if @pointers.count() == 0 {
    @hovered = match handle_under(event) {
      some((handle, fragment)) if not puzzle.game.is_pinned(fragment) => handle
      else => none
    }
  }

  motion = @pointers.move(event) else return
  if @hold is :gripping(grip) { return steer(grip, event) }
  viewpoint.interrupt(:roll)
  @flick.add(motion, event.time_stamp)
  viewpoint.roll(viewpoint.camera.lens().roll_of(motion.x, motion.y, motion.dx, motion.dy))
  viewpoint.zoom_by(motion.scale)
}

// Land turns by just what this one event changes, so no turn is saved up for a later one.
fn steer(before: Grip, event: PointerEvent) {
  var after = copy before
  after.track(event)
  @hold = :gripping(after)
  match after.handle {
    :land => {
      follow_pointer(after)
      if (before.bearing(), after.bearing()) is (some(from), some(to)) { swing(to - from) }
    }
    :knob => {
      (from, to) = (place_under(before.pointer), place_under(after.pointer))
      middle = puzzle.game.middle_of_group(after.fragment)
      puzzle.spin(after.fragment, middle.turn_between(from, to))
    }
  }
}

fn follow_pointer(grip: Grip) {
  Grip { fragment, pointer, anchor, .. } = grip
  from = puzzle.game.board.pose(fragment).apply(anchor)
  puzzle.shift(fragment, Rotation.between(from, place_under(pointer)))
}

pub fn lift(event: PointerEvent) {
  is_tap = @pointers.lift(event)
  match @hold {
    :gripping(grip) if event.id == grip.pointer.id => drop(grip.fragment)
    :gripping(grip) => @hold = :gripping(grip.without(event))
    :on_pinned(fragment) if is_tap => tap(event, fragment)
    :empty if is_tap => tap(event, none)
    else => end_roll(event)
  }
}

fn drop(fragment: Size) {
  let_go()
  puzzle.settle(fragment)
}

// A tap on the small globe turns the large one round. Any other selects pinned land, or nothing.
fn tap(event: PointerEvent, pinned: Size?) {
  if is_on_far_side(event) {
    viewpoint.set_course(:gliding(viewpoint.camera.lens().from_behind().turn))
  } else {
    // A key may have made the landmass whole since the press.
    puzzle.select(if puzzle.game.board.is_whole() { none } else { pinned })
  }
}

// The planet coasts if the last pointer leaves it with a flick.
fn end_roll(event: PointerEvent) {
  if @pointers.count() == 0 and @flick.speed(event.time_stamp) is some((across, down)) {
    viewpoint.flick(event.x, event.y, across * 1000.0, down * 1000.0)
  }
}

// Any finger that's still down is forgotten too, so that it doesn't start to roll the planet.
fn let_go() {
  @hold = :empty
  @pointers = gestures.Pointers.new()
  @flick = gestures.Flick.new()
}

// Puts back whatever is being moved.
pub fn cancel() {
  if @hold is :gripping(grip) { puzzle.place(grip.fragment, grip.before) }
  let_go()
}

// A button that's let go in another window may never be reported.
task cancel_on_leaving {
  loop {
    await Window.wait_for(["blur"])
    cancel()
  }
}

pub fn wheel(event: PointerEvent) {
  if @hold is :gripping(_) {
    swing(-event.dy * spin_per_wheel_pixel)
  } else {
    viewpoint.zoom_by(gestures.wheel(event, always_zooms: true).scale)
  }
}

// Turns land that's being carried about the place by which it's held.
pub fn swing(angle: F64) {
  Grip { handle, fragment, pointer, .. } = @hold.grip() else return
  if handle == :land {
    puzzle.shift(fragment, Rotation.about(place_under(pointer), angle))
  }
}

// The planet shifts to suit the window and the bar, which is none of the hand's doing. So it also
// rolls, to keep the same place under the pointer, and the land that's held has nothing to follow.
pub fn make_room(room: Room) {
  before = viewpoint.camera.lens()
  viewpoint.resize(room)
  if @hold is :gripping(grip) and viewpoint.camera.lens() != before {
    was_under = before.place_at(grip.pointer.x, grip.pointer.y)
    viewpoint.turn_planet(Rotation.between(was_under, place_under(grip.pointer)))
    @hold = :gripping(Grip { ..grip, can_pull: false })
  }
}

// Land that's held at the edge rolls the planet under itself, so it can be carried right round.
pub fn advance(seconds: F64) {
  grip = @hold.grip() else return
  Grip { handle, fragment, pointer, anchor, can_pull, .. } = grip
  if handle != :land { return }
  if can_pull and viewpoint.camera.pull_at(pointer.x, pointer.y) is some(pull) {
    viewpoint.roll(pull * seconds)
  }

  // A zoom changes what's under a still pointer too.
  if puzzle.game.board.pose(fragment).apply(anchor).angle_to(place_under(pointer)) > 1e-6 {
    follow_pointer(grip)
  }
}
