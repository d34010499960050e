// Rolls and zooms the planet by the mouse and by touch.
import test_tabs { wait }
import ../player { Player, globe, room_in, start, start_on_map }
import ../sphere/camera { Camera }
import ../sphere/vector { up }

with test_tabs

test "dragging the ocean rolls the globe, and the land goes with it" {
  set_time_limit(120s)
  var player = start()
  sea = player.lens.spot(player.open_sea())
  player.press_at(player.open_sea())
  player.tab.point_at(globe(), sea.x + player.lens.radius * 0.25, sea.y)
  wait(500ms)
  player.tab.pointer_up()
  expect not player.sees_island(player.nearest_seam().first)
  player.note_roll(up, 0.25)
  expect player.sees_island(player.nearest_seam().first)
}

test "dragging the sea brings any place to the middle of the map" {
  set_time_limit(120s)
  var player = start_on_map()
  for (across, rise) in [(0.9, 0.1), (0.0, 0.9)] {
    sea = player.place_at(across, rise)
    expect not player.sees_land(sea)
    player.roll_map(sea, player.place_at(0.0, 0.0))
    wait(400ms)
    expect player.lens.turn.apply(sea).z > 0.999
    expect ["Fennia", "Wendis"].all(name => player.sees_all_of(player.find(name)))
  }
}

test "the globe coasts after a flick and soon stops, but stays put if the finger rests first" {
  set_time_limit(120s)
  has_rested = each(false, true)
  var player = start()
  tab = player.tab
  _ = player.face_yaros()
  tab.press("escape")
  tab.finger_down(globe(), 260.0, 420.0)
  for step in 1..=5 {
    wait(20ms)
    tab.finger_move(globe(), 260.0 + 20.0 * F64(step), 420.0)
  }

  if has_rested { wait(500ms) }
  tab.finger_up()
  player.note_roll(up, 100.0 / player.lens.radius)
  wait(2s)
  stopped = player.picture()
  coasted = List.filled_by(30, i => 0.05 * F64(i)).filter(angle => {
    var rolled = copy player
    rolled.note_roll(up, angle)
    rolled.sees_island(rolled.nearest_fragment())
  })

  expect if has_rested { coasted == [0.0] } else { not coasted.is_empty() and coasted[0] > 0.3 }

  wait(1s)
  expect player.picture() == stopped and tab.stored(:local, "progress") is none
}

test "the small globe shows the far side, and a tap on it turns the large one round" {
  set_time_limit(120s)
  var player = start()
  small = Camera { room: room_in(player.tab), turn: player.lens.turn }.far_side()
    else panic("it's hidden")
  player.note_roll(up, 3.1416)
  hidden = player.nearest_fragment()
  expect Player { ..player, lens: small }.sees_land(player.center(hidden))
  expect not Player { ..player, lens: small }.sees_land(player.open_sea())

  player.click(small.x, small.y)
  wait(2s)
  expect player.sees_island(hidden)
}

test "two fingers on the sea zoom, and the globe stays still when one of them lifts" {
  set_time_limit(120s)
  var player = start()
  (tab, x, y) = (player.tab, player.lens.x, player.lens.y)
  tab.finger_down(globe(), x, y - 100.0)
  tab.finger_down(globe(), x, y + 100.0, finger: 2)
  tab.finger_move(globe(), x, y - 120.0)
  tab.finger_move(globe(), x, y + 120.0, finger: 2)
  tab.finger_up(finger: 2)
  wait(1s)
  expect not player.sees_island(player.nearest_fragment())
  player.lens.radius *= 1.2
  expect player.sees_island(player.nearest_fragment())
}

test "the wheel zooms when nothing is held" {
  set_time_limit(120s)
  tab = start().tab
  for (pixels, is_zoomed) in [(-100.0, true), (200.0, false)] {
    tab.scroll_by(globe(), 0.0, pixels)
    wait(400ms)
    expect tab.is_enabled("Zoom out") == is_zoomed
  }
}
