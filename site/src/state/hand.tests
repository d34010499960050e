import test_tabs { wait }
import ../player { Player, globe, room_in, start }
import ../rules/seam { Seam }
import ../sphere/camera { Camera }
import ../sphere/vector { up }

with test_tabs

test "a fragment follows the pointer, and stays where it's dropped" {
  set_time_limit(120s)
  var player = start()
  fragment = player.nearest_seam().first
  (home, sea) = (player.center(fragment), player.open_sea())
  expect player.sees_island(fragment) and not player.sees_land(sea)
  player.carry(fragment, sea)
  player.tab.pointer_up()
  player.point_at(home)
  wait(500ms)
  expect player.sees_island(fragment) and not player.sees_land(home)
}

test "dragging the ocean rolls the globe, and the land goes with it" {
  set_time_limit(120s)
  var player = start()
  sea = player.lens.spot(player.open_sea())
  player.press_at(player.open_sea())
  player.tab.point_at(globe(), sea.x + player.lens.radius * 0.25, sea.y)
  wait(500ms)
  player.tab.pointer_up()
  expect not player.sees_island(player.nearest_seam().first)
  player.lens.turn = player.lens.turn.then(Rotation.about(up, 0.25))
  expect player.sees_island(player.nearest_seam().first)
}

test "an interrupted touch puts the fragment back" {
  set_time_limit(120s)
  player = start()
  fragment = player.nearest_seam().first
  (from, to) = (player.lens.spot(player.center(fragment)), player.lens.spot(player.open_sea()))
  player.tab.finger_down(globe(), from.x, from.y)
  player.tab.finger_move(globe(), to.x, to.y)
  wait(200ms)
  expect player.sees_land(player.open_sea())
  player.tab.cancel_touch()
  wait(1s)
  expect player.sees_island(fragment) and not player.sees_land(player.open_sea())
}

test "land that's held past the edge rolls the globe" {
  set_time_limit(120s)
  player = start()
  seam = player.nearest_seam()
  player.press_at(player.center(seam.first))
  wait(500ms)
  expect player.sees_island(seam.second)
  player.tab.point_at(globe(), player.lens.x + player.lens.radius * 1.2, player.lens.y)
  wait(500ms)
  expect not player.sees_island(seam.second)
}

test "a knob spins the selected fragment where it is" {
  set_time_limit(120s)
  var player = start()
  fragment = player.nearest_seam().first
  player.press_at(player.center(fragment))
  player.tab.pointer_up()
  unspun = copy player
  player.spin(fragment, 1.2)
  player.tab.pointer_up()
  wait(500ms)
  expect player.sees_island(fragment) and not unspun.sees_island(fragment)
}

test "a second finger twists the land that the first is holding" {
  set_time_limit(120s)
  var player = start()
  fragment = player.nearest_seam().first
  at = player.lens.spot(player.center(fragment))
  player.tab.finger_down(globe(), at.x, at.y)
  player.tab.finger_down(globe(), at.x + 60.0, at.y, finger: 2)
  player.tab.finger_move(globe(), at.x, at.y - 60.0, finger: 2)
  player.tab.finger_up()
  player.tab.finger_move(globe(), at.x - 80.0, at.y, finger: 2)
  player.tab.finger_up(finger: 2)
  wait(500ms)
  expect not player.sees_island(fragment)
  player.poses[fragment] =
    player.poses[fragment].then(Rotation.about(player.center(fragment), 1.571))
  expect player.sees_island(fragment)
}

test "a neighbor locks only once it's turned the right way and let go" {
  set_time_limit(120s)
  var player = start()
  Seam { first, second, middle } = player.nearest_seam()
  locked = "{player.name(first)} is now locked to {player.name(second)}."
  player.bring(first, Rotation.about(middle, 0.5).then(player.poses[second]))
  player.tab.pointer_up()
  expect player.coaching() != locked

  player.bring(first, Rotation.about(middle, 0.1).then(player.poses[second]))
  expect player.coaching() != locked
  player.tab.pointer_up()
  expect player.coaching() == locked
  wait(2s)
  expect player.sees_land(player.poses[second].apply(middle))
}

test "the small globe shows the far side, and a tap on it turns the large one round" {
  set_time_limit(120s)
  var player = start()
  small = Camera { room: room_in(player.tab), turn: player.lens.turn }.far_side()
    else panic("it's hidden")
  player.lens.turn = player.lens.turn.then(Rotation.about(up, 3.1416))
  hidden = player.nearest_fragment()
  expect Player { ..player, lens: small }.sees_land(player.center(hidden))
  expect not Player { ..player, lens: small }.sees_land(player.open_sea())

  player.tab.point_at(globe(), small.x, small.y)
  player.tab.pointer_down()
  player.tab.pointer_up()
  wait(2s)
  expect player.sees_island(hidden)
}

test "land can be dragged after a zoom" {
  set_time_limit(120s)
  var player = start()
  player.tab.click("Zoom in")
  player.lens.radius *= 1.414
  fragment = player.nearest_fragment()
  player.carry(fragment, player.lens.place_at(player.lens.x + 80.0, player.lens.y))
  player.tab.pointer_up()
  wait(500ms)
  expect player.sees_island(fragment)
}

test "two fingers on the sea zoom, and the globe stays still when one of them lifts" {
  set_time_limit(120s)
  var player = start()
  (tab, x, y) = (player.tab, player.lens.x, player.lens.y)
  tab.finger_down(globe(), x, y - 100.0)
  tab.finger_down(globe(), x, y + 100.0, finger: 2)
  tab.finger_move(globe(), x, y - 120.0)
  tab.finger_move(globe(), x, y + 120.0, finger: 2)
  tab.finger_up(finger: 2)
  wait(1s)
  expect not player.sees_island(player.nearest_fragment())
  player.lens.radius *= 1.2
  expect player.sees_island(player.nearest_fragment())
}

test "a locked pair moves as one" {
  set_time_limit(120s)
  var player = start()
  (itheth, soland) = (player.find("Itheth"), player.find("Soland"))
  player.bring(itheth, player.poses[soland])
  player.tab.pointer_up()
  left_behind = player.center(soland)
  player.carry(itheth, player.lens.place_at(player.lens.x - 40.0, player.lens.y))
  player.tab.pointer_up()
  wait(1s)
  player.poses[soland] = player.poses[itheth]
  expect player.sees_land(player.center(soland)) and not player.sees_land(left_behind)
}

test "a fragment that's let go between two neighbors locks to both" {
  set_time_limit(120s)
  var player = start()
  (wendis, yaros, caldium) = (player.find("Wendis"), player.find("Yaros"), player.find("Caldium"))
  seams =
    player.planet.seams.filter(seam => seam.first == wendis and [yaros, caldium].has(seam.second))
  for seam in seams {
    player.poses[seam.second] =
      Rotation.about(seam.middle, if seam.second == yaros { 0.17 } else { -0.17 })
  }

  player.poses[wendis] = Rotation.identity()
  player.load_poses()
  player.visit(wendis)
  expect player.tab.is_visible("0 of 7 joins")
  player.press_at(player.center(wendis))
  expect player.coaching() == "That fits. Let go to lock it."
  player.tab.pointer_up()
  expect player.coaching() == "Wendis is now locked to Yaros and Caldium."
  wait(2s)
  expect seams.size == 2
    and seams.all(seam => player.sees_land(player.poses[caldium].apply(seam.middle)))
  player.tab.reload()
  expect player.tab.is_visible("2 of 7 joins")
    and player.tab.is_visible("Wendis, Yaros and Caldium")
}

test "the wheel zooms when nothing is held" {
  set_time_limit(120s)
  tab = start().tab
  for (pixels, is_zoomed) in [(-100.0, true), (200.0, false)] {
    tab.scroll_by(globe(), 0.0, pixels)
    wait(400ms)
    expect tab.is_enabled("Zoom out") == is_zoomed
  }
}

test "leaving the window calls off a drag" {
  set_time_limit(120s)
  var player = start()
  Seam { first, second, .. } = player.nearest_seam()
  untouched = copy player
  player.bring(first, player.poses[second])
  player.tab.hide()
  player.tab.show()
  player.tab.pointer_up()
  wait(1s)
  expect untouched.sees_island(first) and player.tab.is_visible("0 of 7 joins")
}
