// Land that's held moves only by what the player does, and never jumps.
import random { Rng }
import test_tabs { css, wait }
import ../planet/lookup { seam_between }
import ../player { Player, Pointer, globe, start, start_on_map }
import ../rules/layout { at, posed }
import ../sphere/lens { Spot }
import ../sphere/rotation { Rotation }
import ../sphere/vector { up }

with test_tabs

const degree = 1.0.to_radians()

// With Yaros selected the bar is short, and so it grows at the next press.
fn tap_yaros_and_turn_phone(height: Int) -> Player {
  var player = start()
  player.resize(375, 667)
  yaros = player.lens.spot(player.center(player.find("Yaros")))
  player.put_down(:finger, yaros.x, yaros.y)
  player.lift(:finger)
  expect player.selection() == ["Yaros"]
  player.resize(667, height)
  player
}

test "after a phone is turned, a tap selects land and moves none" {
  set_time_limit(120s)
  (height, x, y, name) = each((331, 80.0, 150.0, "Soland"), (375, 250.0, 140.0, "Yaros"))
  (player, pointer) = (tap_yaros_and_turn_phone(height), each(Pointer.finger, Pointer.mouse))
  bar = player.tab.bounding_box(css(".controls"))
  player.put_down(pointer, x, y)
  wait(400ms)
  expect player.tab.bounding_box(css(".controls")).height > bar.height
  player.lift(pointer)
  expect player.selection() == [name] and player.has_saved_poses()
}

test "if that finger slips by a pixel, the land moves less than a degree" {
  set_time_limit(120s)
  player = tap_yaros_and_turn_phone(331)
  player.put_down(:finger, 80.0, 150.0)
  wait(400ms)
  player.move_to(:finger, 80.0, 151.0)
  player.lift(:finger)
  expect player.selection() == ["Soland"] and player.has_saved_poses(within: degree)
}

test "after a phone is turned, a tap doesn't lock land that nearly fits" {
  set_time_limit(120s)
  var player = start()
  (wendis, caldium) = (player.find("Wendis"), player.find("Caldium"))
  seam = seam_between(player.planet, wendis, caldium)
  player.resize(375, 667)
  nearly = Rotation.about(seam.middle.cross(up), 6.2 * degree)
  player.set_out([at(0, [wendis]), posed(nearly, [caldium])])
  player.visit(caldium)
  player.resize(667, 331)
  player.tab.set_frame_rate(20)
  player.put_down(:finger, 163.0, 155.0)
  wait(200ms)
  player.lift(:finger)
  expect player.tab.is_visible("0 of 7 joins")
  expect player.selection() == ["Caldium"] and player.has_saved_poses()
}

// Where to press to take hold of a loose fragment that's selected.
fn Player.handle_of(self, fragment: Size, is_knob: Bool) -> Spot {
  knob = @dial(fragment).ring(3)[0]
  @lens.spot(if is_knob { @poses[fragment].apply(knob) } else { @center(fragment) })
}

test "whatever becomes of the window, land that's held stays put, and then goes on smoothly" {
  set_time_limit(5m)
  seed = each(1, 2)
  var player = if seed == 1 { start() } else { start_on_map() }, rng = random.new(seed)
  for round in 0..8 {
    (is_knob, is_dragged, goes_on) = (round % 2 == 1, round % 4 >= 2, round >= 4)
    player.resize(1280, 800)
    player.set_out([])
    (yaros, pointer) = (player.face_yaros(), Pointer.all[rng.below(2)])
    from = player.handle_of(yaros, is_knob)
    (x, y) = if is_dragged { (from.x - 25.0, from.y - 20.0) } else { (from.x, from.y) }
    (start, end) = (player.lens.place_at(from.x, from.y), player.lens.place_at(x, y))
    middle = player.middle(yaros)
    player.poses[yaros] = player.poses[yaros].then(
      if is_knob {
        Rotation.about(middle, middle.turn_between(start, end))
      } else {
        Rotation.between(start, end)
      }
    )

    player.put_down(pointer, from.x, from.y)
    if is_dragged { player.move_to(pointer, x, y) }

    // Some of these windows leave the pointer beyond the planet's edge.
    for _ in 0..3 { player.resize(320 + rng.below(1200), 260 + rng.below(700)) }
    if goes_on {
      player.resize(1150 + rng.below(300), 700 + rng.below(200))
      player.move_to(pointer, x + 1.0, y)
    }

    player.lift(pointer)
    expect player.selection() == ["Yaros"]
    expect player.has_saved_poses(within: if goes_on { 1.5 * degree } else { 0.05 * degree })
  }
}

test "land turns with the line between two fingers, when it's the first that moves" {
  set_time_limit(120s)
  var player = start()
  (tab, yaros) = (player.tab, player.face_yaros())
  (from, to) = (player.lens.place_at(470.0, 376.0), player.lens.place_at(470.0, 296.0))
  slid = player.poses[yaros].then(Rotation.between(from, to))
  var ends = List<Rotation>()
  for has_last_pixel in [false, true] {
    player.hear_poses()
    tab.finger_down(globe(), 470.0, 376.0)
    tab.finger_down(globe(), 570.0, 376.0, finger: 2)
    tab.finger_move(globe(), 470.0, 296.0)
    if has_last_pixel { tab.finger_move(globe(), 571.0, 376.0, finger: 2) }
    tab.finger_up()
    tab.finger_up(finger: 2)
    ends.push(player.saved_pose(yaros))
  }

  expect ends[0].apply(player.poses[yaros].inverse().apply(from)).angle_to(to) < 1e-6
  expect ends[0].angle_to(slid.then(Rotation.about(to, -38.66 * degree))) < 0.01 * degree
  expect 0.1 * degree < ends[0].angle_to(ends[1]) < degree
}

// A finger's move is given in pixels from where it first came down.
type Step = move(finger: Int, across: F64, down: F64) | touch(finger: Int) | zoom(key: Text)

fn draw_step(edit rng: Rng) -> Step {
  match rng.below(8) {
    0 => :zoom(["+", "-"][rng.below(2)])
    1 => :touch(2 + rng.below(2))
    else => :move(1 + rng.below(3), F64(rng.below(81) - 40), F64(rng.below(81) - 40))
  }
}

// Takes hold of Yaros with one finger, puts a second down, takes the steps, and says where that
// leaves it. A touch puts a finger down or lifts it. Last, any `nudged` finger moves by one pixel.
fn Player.play(self, is_knob: Bool, steps: [Step], nudged: Int?) -> Rotation {
  yaros = @find("Yaros")
  if @tab.is_enabled("Show all") { @tab.click("Show all") }
  @hear_poses()
  @tap(yaros)
  first = @handle_of(yaros, is_knob)
  homes = [(first.x, first.y), (first.x + 180.0, first.y), (first.x, first.y + 180.0)]
  var fingers: List<(F64, F64)?> = [none, none, none]
  opening: List<Step> = [:touch(1), :touch(2)]
  for step in opening + steps {
    match step {
      :zoom(key) => {
        @tab.press(key)
        wait(200ms)
      }
      :touch(finger) if fingers[finger - 1] is none => {
        @tab.finger_down(globe(), homes[finger - 1].0, homes[finger - 1].1, finger: finger)
        fingers[finger - 1] = homes[finger - 1]
      }
      :touch(finger) => {
        @tab.finger_up(finger: finger)
        fingers[finger - 1] = none
      }
      :move(finger, across, down) if fingers[finger - 1] is not none => {
        (x, y) = (homes[finger - 1].0 + across, homes[finger - 1].1 + down)
        @tab.finger_move(globe(), x, y, finger: finger)
        fingers[finger - 1] = (x, y)
      }
      :move(..) => {}
    }
  }

  if nudged is some(finger) and fingers[finger - 1] is some((x, y)) {
    @tab.finger_move(globe(), x + 1.0, y, finger: finger)
  }

  for i, at in fingers {
    if at is not none { @tab.finger_up(finger: i + 1) }
  }

  @saved_pose(yaros)
}

test "whatever three fingers and the zoom keys have done, one more pixel moves land only a little" {
  set_time_limit(5m)
  (seed, is_knob) = (each(1, 2), each(true, false))
  var player = if seed == 1 { start() } else { start_on_map() }, rng = random.new(seed)
  yaros = player.face_yaros()

  // A zoom about the land's own middle would leave a knob's bearing as it was.
  for key in ["escape", "left"] { player.tab.press(key) }
  wait(2s)
  player.note_roll(up, -0.35)
  for last in [Step.zoom("+"), Step.move(1, -30.0, -30.0)] {
    steps = List.filled_by(5, _ => draw_step(edit rng)) + [Step.move(1, 30.0, 30.0), last]
    end = player.play(is_knob, steps, none)
    expect end.angle_to(player.poses[yaros]) > degree
    for finger in [1, 2] {
      expect player.play(is_knob, steps, finger).angle_to(end) < 2.0 * degree
    }
  }
}
