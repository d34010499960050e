// Slides and spins land by the mouse and by touch, and calls that off.
import test_tabs { wait }
import ../player { globe, start, start_on_map }
import ../rules/seam { Seam }
import ../sphere/rotation { Rotation }

with test_tabs

test "a fragment follows the pointer, and stays where it's dropped" {
  set_time_limit(120s)
  var player = start()
  fragment = player.nearest_seam().first
  (home, sea) = (player.center(fragment), player.open_sea())
  expect player.sees_island(fragment) and not player.sees_land(sea)
  player.carry(fragment, sea)
  player.tab.pointer_up()
  player.point_at(home)
  wait(500ms)
  expect player.sees_island(fragment) and not player.sees_land(home)
}

test "Fennia is dragged from the map's edge to its middle, and is in the middle of the globe" {
  set_time_limit(120s)
  var player = start_on_map()
  (fennia, from, to) =
    (player.find("Fennia"), player.place_at(-0.86, -0.13), player.place_at(0.0, 0.0))
  player.press_at(from)
  player.point_at(to)
  player.tab.pointer_up()
  player.poses[fennia] = player.poses[fennia].then(Rotation.between(from, to))
  saved = player.saved_game()
  expect saved.joins_made() == 0
  for i, pose in player.poses { expect saved.board.pose(i).angle_to(pose) < 1e-4 }
  wait(400ms)
  expect player.sees_all_of(fennia) and not player.sees_land(from)

  player.switch_view()
  expect player.depth(fennia) > 0.999 and player.sees_all_of(fennia)
}

test "land can be dragged after a zoom" {
  set_time_limit(120s)
  var player = start()
  player.tab.click("Zoom in")
  player.lens.radius *= 1.414
  fragment = player.nearest_fragment()
  player.carry(fragment, player.lens.place_at(player.lens.x + 80.0, player.lens.y))
  player.tab.pointer_up()
  wait(500ms)
  expect player.sees_island(fragment)
}

test "the place that's held on the map stays under a still pointer through a zoom" {
  set_time_limit(120s)
  var player = start_on_map()
  wendis = player.find("Wendis")
  pressed = player.lens.spot(player.center(wendis))
  player.press_at(player.center(wendis))
  player.tab.press("+")
  wait(400ms)
  player.tab.pointer_up()
  player.lens.radius *= 1.25
  dropped = player.lens.spot(player.saved_game().centers()[wendis])
  expect (dropped.x - pressed.x).hypot(dropped.y - pressed.y) < 0.1
}

test "on the map, one finger drags land, and two on the sea zoom" {
  set_time_limit(120s)
  var player = start_on_map()
  (tab, x, y, fennia) = (player.tab, player.lens.x, player.lens.y, player.find("Fennia"))
  (from, to) = (player.lens.spot(player.center(fennia)), player.pixel(-0.55, 0.0))
  tab.finger_down(globe(), from.x, from.y)
  tab.finger_move(globe(), to.x, to.y)
  tab.finger_up()
  tab.press("escape")
  player.poses[fennia] =
    player.poses[fennia].then(Rotation.between(player.center(fennia), player.place_at(-0.55, 0.0)))

  tab.finger_down(globe(), x, y - 100.0)
  tab.finger_down(globe(), x, y + 100.0, finger: 2)
  tab.finger_move(globe(), x, y - 120.0)
  tab.finger_move(globe(), x, y + 120.0, finger: 2)
  tab.finger_up(finger: 2)
  wait(1s)
  expect not player.sees_island(fennia)
  player.lens.radius *= 1.2
  expect player.sees_island(fennia)
}

test "land that's held past the edge rolls the globe" {
  set_time_limit(120s)
  player = start()
  seam = player.nearest_seam()
  player.press_at(player.center(seam.first))
  wait(500ms)
  expect player.sees_island(seam.second)
  player.tab.point_at(globe(), player.lens.x + player.lens.radius * 1.2, player.lens.y)
  wait(500ms)
  expect not player.sees_island(seam.second)
}

test "land that's held at the map's edge rolls the planet, and stays under the pointer" {
  set_time_limit(120s)
  player = start_on_map()
  (yaros, edge) = (player.find("Yaros"), player.place_at(0.985, 0.0))
  player.press_at(player.center(yaros))
  player.point_at(edge)
  wait(1s)
  expect not player.sees_island(player.find("Itheth"))
  expect player.sees_land(player.place_at(0.96, 0.1))
    and player.sees_land(player.place_at(-0.98, 0.0))
  player.tab.pointer_up()
  expect player.saved_game().centers()[yaros].angle_to(edge).is_near(0.42, 0.1)
}

test "a knob spins the selected fragment where it is" {
  set_time_limit(120s)
  var player = start()
  fragment = player.nearest_seam().first
  player.tap(fragment)
  unspun = copy player
  player.spin(fragment, 1.2)
  player.tab.pointer_up()
  wait(500ms)
  expect player.sees_island(fragment) and not unspun.sees_island(fragment)
}

test "a second finger twists the land that the first is holding" {
  set_time_limit(120s)
  var player = start()
  fragment = player.nearest_seam().first
  at = player.lens.spot(player.center(fragment))
  player.tab.finger_down(globe(), at.x, at.y)
  player.tab.finger_down(globe(), at.x + 60.0, at.y, finger: 2)
  player.tab.finger_move(globe(), at.x, at.y - 60.0, finger: 2)
  player.tab.finger_up()
  player.tab.finger_move(globe(), at.x - 80.0, at.y, finger: 2)
  player.tab.finger_up(finger: 2)
  wait(500ms)
  expect not player.sees_island(fragment)
  player.poses[fragment] =
    player.poses[fragment].then(Rotation.about(player.center(fragment), 1.571))
  expect player.sees_island(fragment)
}

test "a knob and a second finger spin land on the map" {
  set_time_limit(120s)
  var player = start_on_map()
  fennia = player.find("Fennia")
  player.tap_on_map(-0.86, -0.13)
  player.spin(fennia, 1.2)
  player.tab.pointer_up()
  expect player.saved_pose(fennia).angle_to(player.poses[fennia]) < 1e-3

  at = player.lens.spot(player.center(fennia))
  player.tab.finger_down(globe(), at.x, at.y)
  player.tab.finger_down(globe(), at.x + 60.0, at.y, finger: 2)
  player.tab.finger_move(globe(), at.x, at.y - 60.0, finger: 2)
  player.tab.finger_up()
  twisted = player.poses[fennia].then(Rotation.about(player.center(fennia), 1.571))
  expect player.saved_pose(fennia).angle_to(twisted) < 1e-3
}

test "Q and E turn held land about the place that's held, and the arrows leave it alone" {
  set_time_limit(120s)
  (keys, degrees) = each(("q", 7.4), ("e", -7.4), ("left up", 0.0))
  var player = start()
  yaros = player.face_yaros()
  held = player.lens.place_at(570.0, 450.0)
  player.put_down(:mouse, 570.0, 450.0)
  for key in keys.words() { player.tab.press(key) }
  wait(400ms)
  player.lift(:mouse)
  player.poses[yaros] = player.poses[yaros].then(Rotation.about(held, degrees.to_radians()))
  expect player.has_saved_poses(within: if degrees == 0.0 { 1e-9 } else { 0.06.to_radians() })
}

test "an interrupted touch puts the fragment back" {
  set_time_limit(120s)
  player = start()
  fragment = player.nearest_seam().first
  (from, to) = (player.lens.spot(player.center(fragment)), player.lens.spot(player.open_sea()))
  player.tab.finger_down(globe(), from.x, from.y)
  player.tab.finger_move(globe(), to.x, to.y)
  wait(200ms)
  expect player.sees_land(player.open_sea())
  player.tab.cancel_touch()
  wait(1s)
  expect player.sees_island(fragment) and not player.sees_land(player.open_sea())
}

test "leaving the window calls off a drag" {
  set_time_limit(120s)
  var player = start()
  Seam { first, second, .. } = player.nearest_seam()
  untouched = copy player
  player.bring(first, player.poses[second])
  player.tab.hide()
  player.tab.show()
  player.tab.pointer_up()
  wait(1s)
  expect untouched.sees_island(first) and player.tab.is_visible("0 of 7 joins")
}

test "a switch calls off a drag, keeps the selection, and saves nothing" {
  set_time_limit(120s)
  var player = start_on_map()
  player.tap_on_map(0.27, 0.09)
  (before, fennia, middle) = (player.saved(), player.find("Fennia"), player.place_at(0.0, 0.0))
  player.press_at(player.center(fennia))
  player.point_at(middle)
  wait(400ms)
  expect player.sees_land(middle)
  player.switch_view()
  player.point_at(player.center(player.find("Yaros")))
  player.tab.pointer_up()
  player.switch_view()
  expect player.selection() == ["Fennia"] and player.saved() == before
  player.tab.press("escape")
  wait(400ms)
  expect player.sees_island(fennia) and not player.sees_land(middle)
}

test "Escape during a drag puts the land back, and letting go then locks nothing" {
  set_time_limit(120s)
  var player = start()
  Seam { first, second, .. } = player.nearest_seam()
  home = player.poses[first]
  player.bring(first, player.poses[second])
  expect player.coaching() == "That fits. Let go to lock it."
  wait(400ms)
  rim = player.color_at(player.just_off_shore(first))
  expect rim.r > rim.g > rim.b * 2  // This is gold.
  player.tab.press("escape")
  player.tab.pointer_up()
  wait(1s)
  player.poses[first] = home
  expect player.sees_island(first) and player.tab.is_visible("0 of 7 joins")
}
