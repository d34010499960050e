import test_tabs { wait }
import ../player { Player, start, start_on_map }
import ../sphere/vector { right, up }

with test_tabs

test "the keys select a landmass, spin it and slide it" {
  set_time_limit(120s)
  var player = start()
  player.tab.press("n")
  player.face(0)
  for key in ["q", "q", "q", "q", "e", "right", "right", "right", "up", "up"] {
    player.tab.press(key)
  }

  wait(2s)
  screen = player.lens.turn.inverse()
  player.poses[0] = player.poses[0]
    .then(Rotation.about(player.middle(0), 0.39))
    .then(Rotation.about(screen.apply(up), 0.15))
    .then(Rotation.about(screen.apply(right), -0.1))
  expect player.sees_island(0)
}

test "with nothing selected, the arrows roll the globe and nothing can be spun" {
  set_time_limit(120s)
  var player = start()
  expect player.tab.is_disabled("Spin clockwise")
  for key in ["e", "e", "e", "left"] { player.tab.press(key) }
  wait(1s)
  player.note_roll(up, -0.35)
  expect player.sees_island(player.nearest_fragment())
}

test "a hint names the evidence and outlines the place, until the join is made" {
  set_time_limit(120s)
  var player = start()
  (itheth, soland) = (player.find("Itheth"), player.find("Soland"))
  player.tap(itheth)
  player.tab.click("Hint")
  player.tab.click("Hint")
  expect (player.tab.stored(:local, "progress") else "").contains(`"hints_taken":1}`)
  wait(2s)
  expect player.coaching()
    == "Itheth and Soland share the Ember Range. Fit Itheth into the gold outline."

  goal = player.poses[soland].apply(player.planet.fragments[itheth].center)
  player.look_at(player.center(itheth).toward(goal, 0.5))
  tint = player.color_at(player.center(itheth).toward(goal, 1.1))  // Just past the dotted line.
  expect 70 < tint.r < 130 and tint.g > tint.b                     // This is sea, tinted gold.
  player.bring(itheth, player.poses[soland])
  player.tab.pointer_up()
  player.tab.press("escape")
  expect player.tab.is_visible("1 of 7 joins") and not player.coaching().contains("gold outline")
}

test "a key that's held down keeps spinning the land" {
  set_time_limit(120s)
  var player = start()
  fragment = player.nearest_fragment()
  player.visit(fragment)
  player.tab.key_down("e")
  for _ in 0..9 { player.tab.key_repeat("e") }
  player.tab.key_up("e")
  wait(1s)
  player.poses[fragment] =
    player.poses[fragment].then(Rotation.about(player.middle(fragment), -1.3))
  expect player.sees_island(fragment)
}

test "+ zooms in, whether or not it's typed with Shift, and - zooms out" {
  set_time_limit(120s)
  var player = start()
  fragment = player.nearest_fragment()
  for (key, scale) in [("+", 1.25), ("-", 0.8), ("shift++", 1.25), ("-", 0.8)] {
    player.tab.press(key)
    wait(400ms)
    expect not player.sees_island(fragment)
    player.lens.radius *= scale
    expect player.sees_island(fragment)
  }
}

test "the zoom keys stop at the nearest and the farthest view" {
  set_time_limit(120s)
  var player = start()
  fragment = player.nearest_fragment()
  player.visit(fragment)
  for _ in 0..6 { player.tab.press("shift++") }
  wait(400ms)
  expect player.tab.is_disabled("Zoom in") and player.tab.is_enabled("Zoom out")
  for _ in 0..2 { player.tab.press("-") }
  wait(400ms)
  var zoomed = copy player
  zoomed.lens.radius *= 3.0 * 0.8 * 0.8
  expect zoomed.sees_island(fragment)

  for _ in 0..4 { player.tab.press("-") }
  wait(400ms)
  expect player.tab.is_enabled("Zoom in") and player.tab.is_disabled("Zoom out")
  expect player.sees_island(fragment)
}

// Whether there's land anywhere on a grid over the middle of the canvas.
fn sees_any_land(player: Player) -> Bool {
  List
    .filled_by(25, i => {
      player.lens.place_at(
        player.lens.x + F64(i % 5 - 2) * 110.0,
        player.lens.y + F64(i / 5 - 2) * 110.0,
      )
    })
    .any(place => player.sees_land(place))
}

test "the arrows don't slide land out of a view that's zoomed in" {
  set_time_limit(120s)
  var player = start()
  player.visit(player.find("Umbica"))
  for _ in 0..5 { player.tab.press("+") }
  for _ in 0..15 { player.tab.press("down") }
  wait(2s)
  expect sees_any_land(player)
}

test "the arrows slide land the way that they point, on the half of the map that the globe hides" {
  set_time_limit(120s)
  var player = start_on_map()
  fennia = player.find("Fennia")
  player.tap_on_map(-0.86, -0.13)
  for (key, across, down) in [
    ("up", 0.0, -1.0), ("right", 1.0, 0.0), ("down", 0.0, 1.0), ("left", -1.0, 0.0),
  ] {
    from = player.lens.spot(player.middle(fennia))
    for _ in 0..3 { player.tab.press(key) }
    player.poses = player.saved_game().board.all_poses()
    to = player.lens.spot(player.middle(fennia))
    expect (to.x - from.x) * across + (to.y - from.y) * down > 12.0
    expect ((to.x - from.x) * down - (to.y - from.y) * across).abs() < 1.0
    wait(1s)
    expect player.sees_all_of(fennia) and player.sees_island(player.find("Yaros"))
  }
}

test "a hint's outline and way show on the map, and it outlasts a switch without counting again" {
  set_time_limit(120s)
  var player = start_on_map()
  player.tap_on_map(-0.86, -0.13)
  player.tab.press("h")
  wait(2s)
  (advice, saved) = (player.coaching(), player.saved())
  player.switch_view()
  expect player.coaching() == advice
  player.switch_view()
  expect player.coaching() == advice and advice.ends_with("Fit Fennia into the gold outline.")
  expect player.saved() == saved and saved.hints_taken == 1

  game = player.saved_game()
  (from, to) = (saved.open_hint(game) else panic("no hint")).journey(game)
  axis = from.axis_toward(to)
  player.look_at(Rotation.about(axis, min(from.angle_to(to) / 2.0, 0.56.asin())).apply(from))
  tint = player.color_at(Rotation.about(axis, 0.04).apply(to))  // Just past the dotted line.
  expect 70 < tint.r < 130 and tint.g > tint.b                  // This is sea, tinted gold.
  way = List.filled_by(30, i => player.color_at(Rotation.about(axis, -0.005 * F64(i)).apply(to)))
  expect way.any(color => color.r > 190 and color.r > color.b * 2)
    and way.any(color => color.r < 130)
}

test "on the map, the notebook brings land to the middle, and the arrows roll and the keys zoom" {
  set_time_limit(120s)
  var player = start_on_map()
  caldium = player.find("Caldium")
  player.visit(caldium)
  for key in ["escape", "right", "+", "+"] { player.tab.press(key) }
  wait(2s)
  player.note_roll(up, 0.35)
  player.lens.radius *= 1.25 * 1.25
  expect player.sees_island(caldium)
}
