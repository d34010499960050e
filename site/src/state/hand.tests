import test_tabs { TestColor, wait }
import ../planet/lookup { seam_between }
import ../player { Player, globe, room_in, start, start_on_map }
import ../rules/layout { at, posed }
import ../paint/land { expect_seam_line }
import ../rules/board { Board }
import ../rules/seam { Seam }
import ../sphere/camera { Camera }
import ../sphere/outline { encloses }
import ../sphere/samples { east }
import ../sphere/vector { front, up }

with test_tabs

test "a fragment follows the pointer, and stays where it's dropped" {
  set_time_limit(120s)
  var player = start()
  fragment = player.nearest_seam().first
  (home, sea) = (player.center(fragment), player.open_sea())
  expect player.sees_island(fragment) and not player.sees_land(sea)
  player.carry(fragment, sea)
  player.tab.pointer_up()
  player.point_at(home)
  wait(500ms)
  expect player.sees_island(fragment) and not player.sees_land(home)
}

test "dragging the ocean rolls the globe, and the land goes with it" {
  set_time_limit(120s)
  var player = start()
  sea = player.lens.spot(player.open_sea())
  player.press_at(player.open_sea())
  player.tab.point_at(globe(), sea.x + player.lens.radius * 0.25, sea.y)
  wait(500ms)
  player.tab.pointer_up()
  expect not player.sees_island(player.nearest_seam().first)
  player.note_roll(up, 0.25)
  expect player.sees_island(player.nearest_seam().first)
}

test "an interrupted touch puts the fragment back" {
  set_time_limit(120s)
  player = start()
  fragment = player.nearest_seam().first
  (from, to) = (player.lens.spot(player.center(fragment)), player.lens.spot(player.open_sea()))
  player.tab.finger_down(globe(), from.x, from.y)
  player.tab.finger_move(globe(), to.x, to.y)
  wait(200ms)
  expect player.sees_land(player.open_sea())
  player.tab.cancel_touch()
  wait(1s)
  expect player.sees_island(fragment) and not player.sees_land(player.open_sea())
}

test "land that's held past the edge rolls the globe" {
  set_time_limit(120s)
  player = start()
  seam = player.nearest_seam()
  player.press_at(player.center(seam.first))
  wait(500ms)
  expect player.sees_island(seam.second)
  player.tab.point_at(globe(), player.lens.x + player.lens.radius * 1.2, player.lens.y)
  wait(500ms)
  expect not player.sees_island(seam.second)
}

test "a knob spins the selected fragment where it is" {
  set_time_limit(120s)
  var player = start()
  fragment = player.nearest_seam().first
  player.tap(fragment)
  unspun = copy player
  player.spin(fragment, 1.2)
  player.tab.pointer_up()
  wait(500ms)
  expect player.sees_island(fragment) and not unspun.sees_island(fragment)
}

test "a second finger twists the land that the first is holding" {
  set_time_limit(120s)
  var player = start()
  fragment = player.nearest_seam().first
  at = player.lens.spot(player.center(fragment))
  player.tab.finger_down(globe(), at.x, at.y)
  player.tab.finger_down(globe(), at.x + 60.0, at.y, finger: 2)
  player.tab.finger_move(globe(), at.x, at.y - 60.0, finger: 2)
  player.tab.finger_up()
  player.tab.finger_move(globe(), at.x - 80.0, at.y, finger: 2)
  player.tab.finger_up(finger: 2)
  wait(500ms)
  expect not player.sees_island(fragment)
  player.poses[fragment] =
    player.poses[fragment].then(Rotation.about(player.center(fragment), 1.571))
  expect player.sees_island(fragment)
}

test "a neighbor locks only once it's turned the right way and let go" {
  set_time_limit(120s)
  var player = start()
  Seam { first, second, middle } = player.nearest_seam()
  locked = "{player.name(first)} is now locked to {player.name(second)}."
  player.bring(first, Rotation.about(middle, 0.5).then(player.poses[second]))
  player.tab.pointer_up()
  expect player.coaching() != locked

  player.bring(first, Rotation.about(middle, 0.1).then(player.poses[second]))
  expect player.coaching() != locked
  player.tab.pointer_up()
  expect player.coaching() == locked
  wait(2s)
  expect player.sees_land(player.poses[second].apply(middle))
}

test "the small globe shows the far side, and a tap on it turns the large one round" {
  set_time_limit(120s)
  var player = start()
  small = Camera { room: room_in(player.tab), turn: player.lens.turn }.far_side()
    else panic("it's hidden")
  player.note_roll(up, 3.1416)
  hidden = player.nearest_fragment()
  expect Player { ..player, lens: small }.sees_land(player.center(hidden))
  expect not Player { ..player, lens: small }.sees_land(player.open_sea())

  player.click(small.x, small.y)
  wait(2s)
  expect player.sees_island(hidden)
}

test "land can be dragged after a zoom" {
  set_time_limit(120s)
  var player = start()
  player.tab.click("Zoom in")
  player.lens.radius *= 1.414
  fragment = player.nearest_fragment()
  player.carry(fragment, player.lens.place_at(player.lens.x + 80.0, player.lens.y))
  player.tab.pointer_up()
  wait(500ms)
  expect player.sees_island(fragment)
}

test "two fingers on the sea zoom, and the globe stays still when one of them lifts" {
  set_time_limit(120s)
  var player = start()
  (tab, x, y) = (player.tab, player.lens.x, player.lens.y)
  tab.finger_down(globe(), x, y - 100.0)
  tab.finger_down(globe(), x, y + 100.0, finger: 2)
  tab.finger_move(globe(), x, y - 120.0)
  tab.finger_move(globe(), x, y + 120.0, finger: 2)
  tab.finger_up(finger: 2)
  wait(1s)
  expect not player.sees_island(player.nearest_fragment())
  player.lens.radius *= 1.2
  expect player.sees_island(player.nearest_fragment())
}

test "a locked pair moves as one" {
  set_time_limit(120s)
  var player = start()
  (itheth, soland) = (player.find("Itheth"), player.find("Soland"))
  player.bring(itheth, player.poses[soland])
  player.tab.pointer_up()
  left_behind = player.center(soland)
  player.carry(itheth, player.lens.place_at(player.lens.x - 40.0, player.lens.y))
  player.tab.pointer_up()
  wait(1s)
  player.poses[soland] = player.poses[itheth]
  expect player.sees_land(player.center(soland)) and not player.sees_land(left_behind)
}

test "a fragment that's let go between two neighbors locks to both" {
  set_time_limit(120s)
  var player = start()
  (wendis, yaros, caldium) = (player.find("Wendis"), player.find("Yaros"), player.find("Caldium"))
  seams =
    player.planet.seams.filter(seam => seam.first == wendis and [yaros, caldium].has(seam.second))
  neighbors = seams.map(seam => {
    posed(Rotation.about(seam.middle, if seam.second == yaros { 0.17 } else { -0.17 }), [
      seam.second,
    ])
  })

  player.set_out(neighbors + [at(0, [wendis])])
  player.visit(wendis)
  expect player.tab.is_visible("0 of 7 joins")
  player.press_at(player.center(wendis))
  expect player.coaching() == "That fits. Let go to lock it."
  player.tab.pointer_up()
  expect player.coaching() == "Wendis is now locked to Yaros and Caldium."
  wait(2s)
  expect seams.size == 2
    and seams.all(seam => player.sees_land(player.poses[caldium].apply(seam.middle)))
  player.tab.reload()
  expect player.tab.is_visible("2 of 7 joins")
    and player.tab.is_visible("Wendis, Yaros and Caldium")
}

test "the wheel zooms when nothing is held" {
  set_time_limit(120s)
  tab = start().tab
  for (pixels, is_zoomed) in [(-100.0, true), (200.0, false)] {
    tab.scroll_by(globe(), 0.0, pixels)
    wait(400ms)
    expect tab.is_enabled("Zoom out") == is_zoomed
  }
}

test "leaving the window calls off a drag" {
  set_time_limit(120s)
  var player = start()
  Seam { first, second, .. } = player.nearest_seam()
  untouched = copy player
  player.bring(first, player.poses[second])
  player.tab.hide()
  player.tab.show()
  player.tab.pointer_up()
  wait(1s)
  expect untouched.sees_island(first) and player.tab.is_visible("0 of 7 joins")
}

// The class by which style.css chooses the cursor. The sea's has none.
fn Player.cursor_at(self, x: F64, y: F64) -> Text {
  @tab.point_at(globe(), x, y)
  @tab.attribute(globe(), "class") else ""
}

test "the cursor shows what a press would take hold of, and pinned land has the sea's" {
  set_time_limit(120s)
  var player = start()
  _ = player.face_yaros()
  expect player.cursor_at(470.0, 376.0) == "over-land"
  expect player.cursor_at(421.0, 178.0) == "over-knob"
  expect player.cursor_at(300.0, 300.0) == ""
  player.tab.press("p")
  expect player.cursor_at(470.0, 376.0) == "" and player.cursor_at(421.0, 178.0) == ""
}

// The test's browser can right-click only the middle of the canvas, so the sea is rolled to there.
test "a right click neither selects land nor lets go of it" {
  set_time_limit(120s)
  var player = start()
  _ = player.face_yaros()
  player.tab.press("escape")
  player.tab.right_click(globe())
  expect player.selection() == []
  player.click(470.0, 400.0)
  expect player.selection() == ["Yaros"]

  player.put_down(:mouse, 300.0, 300.0)
  player.move_to(:mouse, 500.0, 400.0)
  wait(400ms)
  player.lift(:mouse)
  player.tab.right_click(globe())
  expect player.selection() == ["Yaros"]
  player.click(470.0, 400.0)
  expect player.selection() == []
}

// Whether a fragment's coast is drawn, dark or white, where it runs over another's land.
fn Player.sees_coast_over(self, fragment: Size, other: Size) -> Bool {
  (coast, below) = (@coast(fragment), @coast(other))
  overland = List
    .filled_by(coast.size - 2, i => i + 1)
    .filter(i => encloses(below, coast[i]) and below.all(at => at.angle_to(coast[i]) > 0.02))
  lined = overland.count(i => [-0.003, 0.003].any(aside => {
    color = @color_at(Rotation.about(coast[i + 1] - coast[i - 1], aside).apply(coast[i]))
    min(color.r, color.b) > 225 or max(color.r, color.g) < 125
  }))

  expect overland.size > 20
  lined * 2 > overland.size
}

test "of two loose continents the selected one is on top, both to see and to press" {
  set_time_limit(120s)
  var player = start()
  caldium = player.find("Caldium")
  onto_yaros = Rotation.between(player.center(caldium), player.center(player.find("Yaros")))
  player.set_out([posed(player.poses[caldium].then(onto_yaros), [caldium])])
  yaros = player.face_yaros()
  expect player.sees_coast_over(yaros, caldium) and not player.sees_coast_over(caldium, yaros)
  player.click(470.0, 376.0)
  expect player.selection() == ["Yaros"]

  player.tab.press("escape")
  wait(400ms)
  expect player.sees_coast_over(caldium, yaros) and not player.sees_coast_over(yaros, caldium)
  player.click(470.0, 376.0)
  expect player.selection() == ["Caldium"]
}

// Colors from all over the globe.
fn Player.picture(self) -> List<TestColor> {
  List.filled_by(
    60,
    i => @tab.color_at(globe(), 245.0 + F64(i % 10) * 50.0, 250.0 + F64(i / 10) * 50.0),
  )
}

test "the globe coasts after a flick and soon stops, but stays put if the finger rests first" {
  set_time_limit(120s)
  has_rested = each(false, true)
  var player = start()
  tab = player.tab
  _ = player.face_yaros()
  tab.press("escape")
  tab.finger_down(globe(), 260.0, 420.0)
  for step in 1..=5 {
    wait(20ms)
    tab.finger_move(globe(), 260.0 + 20.0 * F64(step), 420.0)
  }

  if has_rested { wait(500ms) }
  tab.finger_up()
  player.note_roll(up, 100.0 / player.lens.radius)
  wait(2s)
  stopped = player.picture()
  coasted = List.filled_by(30, i => 0.05 * F64(i)).filter(angle => {
    var rolled = copy player
    rolled.note_roll(up, angle)
    rolled.sees_island(rolled.nearest_fragment())
  })

  expect if has_rested { coasted == [0.0] } else { not coasted.is_empty() and coasted[0] > 0.3 }

  wait(1s)
  expect player.picture() == stopped and tab.stored(:local, "progress") is none
}

test "on the map, a press takes land by any of its parts, and none outside the oval" {
  set_time_limit(120s)
  player = start_on_map()
  for (across, rise, expected) in [
    (-0.35, 0.89, "Caldium"), (0.0, 0.9, ""), (0.2, 0.95, "Caldium"), (-0.6, 0.85, ""),
  ] {
    player.tap_on_map(across, rise)
    expect player.selection().join("") == expected
  }

  // Caldium is on the edge just below this, and the small globe would be at the next.
  player.tap_on_map(-0.3, 0.98)
  expect player.selection() == []
  player.tap_on_map(-0.9, -1.17)
  wait(1s)
  expect player.sees_island(player.find("Yaros"))
}

test "on the map, a press takes the land that's drawn on top" {
  set_time_limit(120s)
  var player = start_on_map()
  (fennia, yaros) = (player.find("Fennia"), player.find("Yaros"))
  both = player.center(yaros)
  player.carry(fennia, both)
  player.tab.pointer_up()
  player.press_at(both)
  player.tab.pointer_up()
  expect player.selection() == ["Fennia"]
  player.visit(yaros)
  player.press_at(both)
  expect player.selection() == ["Yaros"]
}

test "Fennia is dragged from the map's edge to its middle, and is in the middle of the globe" {
  set_time_limit(120s)
  var player = start_on_map()
  (fennia, from, to) =
    (player.find("Fennia"), player.place_at(-0.86, -0.13), player.place_at(0.0, 0.0))
  player.press_at(from)
  player.point_at(to)
  player.tab.pointer_up()
  player.poses[fennia] = player.poses[fennia].then(Rotation.between(from, to))
  saved = player.saved_game()
  expect saved.joins_made() == 0
  for i, pose in player.poses { expect saved.board.pose(i).angle_to(pose) < 1e-4 }
  wait(400ms)
  expect player.sees_all_of(fennia) and not player.sees_land(from)

  player.switch_view()
  expect player.depth(fennia) > 0.999 and player.sees_all_of(fennia)
}

test "a switch calls off a drag, keeps the selection, and saves nothing" {
  set_time_limit(120s)
  var player = start_on_map()
  player.tap_on_map(0.27, 0.09)
  (before, fennia, middle) = (player.saved(), player.find("Fennia"), player.place_at(0.0, 0.0))
  player.press_at(player.center(fennia))
  player.point_at(middle)
  wait(400ms)
  expect player.sees_land(middle)
  player.switch_view()
  player.point_at(player.center(player.find("Yaros")))
  player.tab.pointer_up()
  player.switch_view()
  expect player.selection() == ["Fennia"] and player.saved() == before
  player.tab.press("escape")
  wait(400ms)
  expect player.sees_island(fennia) and not player.sees_land(middle)
}

test "dragging the sea brings any place to the middle of the map" {
  set_time_limit(120s)
  var player = start_on_map()
  for (across, rise) in [(0.9, 0.1), (0.0, 0.9)] {
    sea = player.place_at(across, rise)
    expect not player.sees_land(sea)
    player.roll_map(sea, player.place_at(0.0, 0.0))
    wait(400ms)
    expect player.lens.turn.apply(sea).z > 0.999
    expect ["Fennia", "Wendis"].all(name => player.sees_all_of(player.find(name)))
  }
}

test "land that's held at the map's edge rolls the planet, and stays under the pointer" {
  set_time_limit(120s)
  player = start_on_map()
  (yaros, edge) = (player.find("Yaros"), player.place_at(0.985, 0.0))
  player.press_at(player.center(yaros))
  player.point_at(edge)
  wait(1s)
  expect not player.sees_island(player.find("Itheth"))
  expect player.sees_land(player.place_at(0.96, 0.1))
    and player.sees_land(player.place_at(-0.98, 0.0))
  player.tab.pointer_up()
  expect player.saved_game().centers()[yaros].angle_to(edge).is_near(0.42, 0.1)
}

test "the place that's held on the map stays under a still pointer through a zoom" {
  set_time_limit(120s)
  var player = start_on_map()
  wendis = player.find("Wendis")
  pressed = player.lens.spot(player.center(wendis))
  player.press_at(player.center(wendis))
  player.tab.press("+")
  wait(400ms)
  player.tab.pointer_up()
  player.lens.radius *= 1.25
  dropped = player.lens.spot(player.saved_game().centers()[wendis])
  expect (dropped.x - pressed.x).hypot(dropped.y - pressed.y) < 0.1
}

test "a knob and a second finger spin land on the map" {
  set_time_limit(120s)
  var player = start_on_map()
  fennia = player.find("Fennia")
  player.tap_on_map(-0.86, -0.13)
  player.spin(fennia, 1.2)
  player.tab.pointer_up()
  expect player.saved_pose(fennia).angle_to(player.poses[fennia]) < 1e-3

  at = player.lens.spot(player.center(fennia))
  player.tab.finger_down(globe(), at.x, at.y)
  player.tab.finger_down(globe(), at.x + 60.0, at.y, finger: 2)
  player.tab.finger_move(globe(), at.x, at.y - 60.0, finger: 2)
  player.tab.finger_up()
  twisted = player.poses[fennia].then(Rotation.about(player.center(fennia), 1.571))
  expect player.saved_pose(fennia).angle_to(twisted) < 1e-3
}

test "on the map, land that's drawn beside a knob can be pressed" {
  set_time_limit(120s)
  var player = start_on_map()
  (yaros, fennia) = (player.find("Yaros"), player.find("Fennia"))
  knob = player.poses[yaros].apply(player.dial(yaros).ring(3)[0])
  player.carry(fennia, knob)
  player.tab.pointer_up()
  for (aside, expected) in [(10.0, "Yaros"), (16.0, "Fennia")] {
    player.tap_on_map(0.27, 0.09)
    expect player.selection() == ["Yaros"]
    spot = player.lens.spot(knob)
    player.press_at(player.lens.place_at(spot.x + aside, spot.y))
    player.tab.pointer_up()
    expect player.selection() == [expected]
  }
}

test "land glows and locks across the map's edge, and the globe then shows the seam" {
  set_time_limit(5m)
  var player = start_on_map()
  (wendis, caldium) = (player.find("Wendis"), player.find("Caldium"))
  seam = seam_between(player.planet, wendis, caldium)
  far_off = Rotation.between(front, seam.middle * -1.0)
  player.set_out([at(0, [wendis]), at(12, [caldium])], rest: far_off)

  // The strait between them is dragged to the edge.
  strait = east(6.0).apply(seam.middle)
  player.roll_map(strait, player.place_at(0.0, 0.0))
  player.roll_map(strait, player.place_at(0.999, 0.0))
  expect (player.lens.spot(player.center(wendis)).x < player.lens.x)
    != (player.lens.spot(player.center(caldium)).x < player.lens.x)

  player.carry(caldium, east(-8.0).apply(player.center(caldium)))
  expect player.coaching() == "That fits. Let go to lock it."
  wait(400ms)
  coast = player.coast(caldium)
  cape =
    player.lens.spot(coast.max_by(place => player.lens.turn.apply(place).z) else panic("no coast"))
  rim = player.tab.color_at(globe(), cape.x + 2.5.copysign(player.lens.x - cape.x), cape.y)
  expect rim.r > rim.g > rim.b * 2  // This is gold.
  player.tab.pointer_up()
  expect player.coaching() == "Caldium is now locked to Wendis."
  board = player.saved_game().board
  expect board.pose(wendis) == east(0.0) and board.pose(caldium) == east(0.0)

  player.poses[caldium] = east(0.0)
  player.switch_view()
  player.sharpen()
  player.visit_group([wendis, caldium])
  player.tab.press("escape")
  wait(400ms)
  expect_seam_line(player, ["Wendis", "Caldium"], :ember)
}

test "the same drop joins the same land in both views, and leaves it in the same place" {
  set_time_limit(120s)
  var player = start(), boards = List<Board>()
  (itheth, soland, untouched) = (player.find("Itheth"), player.find("Soland"), copy player.poses)
  for _ in 0..2 {
    player.poses = untouched
    player.hear_poses()
    goal = player.poses[soland]
    for (miss, joins) in [(0.13, "0 of 7 joins"), (0.06, "1 of 7 joins")] {
      player.bring(itheth, Rotation.about(up, miss).then(goal))
      player.tab.pointer_up()
      expect player.tab.is_visible(joins)
    }

    boards.push(player.saved_game().board)
    player.tab.press("escape")
    player.switch_view()
  }

  expect boards[0].groups() == boards[1].groups()
  for i in 0..8 { expect boards[0].pose(i).angle_to(boards[1].pose(i)) < 1e-9 }
}

test "on the map, one finger drags land, and two on the sea zoom" {
  set_time_limit(120s)
  var player = start_on_map()
  (tab, x, y, fennia) = (player.tab, player.lens.x, player.lens.y, player.find("Fennia"))
  (from, to) = (player.lens.spot(player.center(fennia)), player.pixel(-0.55, 0.0))
  tab.finger_down(globe(), from.x, from.y)
  tab.finger_move(globe(), to.x, to.y)
  tab.finger_up()
  tab.press("escape")
  player.poses[fennia] =
    player.poses[fennia].then(Rotation.between(player.center(fennia), player.place_at(-0.55, 0.0)))

  tab.finger_down(globe(), x, y - 100.0)
  tab.finger_down(globe(), x, y + 100.0, finger: 2)
  tab.finger_move(globe(), x, y - 120.0)
  tab.finger_move(globe(), x, y + 120.0, finger: 2)
  tab.finger_up(finger: 2)
  wait(1s)
  expect not player.sees_island(fennia)
  player.lens.radius *= 1.2
  expect player.sees_island(fennia)
}
