// What a press takes: land, a knob or nothing.
import test_tabs { wait }
import ../player { Player, globe, start, start_on_map }
import ../rules/layout { posed }
import ../sphere/outline { encloses }

with test_tabs

// The class by which style.css chooses the cursor. The sea's has none.
fn Player.cursor_at(self, x: F64, y: F64) -> Text {
  @tab.point_at(globe(), x, y)
  @tab.attribute(globe(), "class") else ""
}

test "the cursor shows what a press would take hold of, and pinned land has the sea's" {
  set_time_limit(120s)
  var player = start()
  _ = player.face_yaros()
  expect player.cursor_at(470.0, 376.0) == "over-land"
  expect player.cursor_at(421.0, 178.0) == "over-knob"
  expect player.cursor_at(300.0, 300.0) == ""
  player.tab.press("p")
  expect player.cursor_at(470.0, 376.0) == "" and player.cursor_at(421.0, 178.0) == ""
}

// The test's browser can right-click only the middle of the canvas, so the sea is rolled to there.
test "a right click neither selects land nor lets go of it" {
  set_time_limit(120s)
  var player = start()
  _ = player.face_yaros()
  player.tab.press("escape")
  player.tab.right_click(globe())
  expect player.selection() == []
  player.click(470.0, 400.0)
  expect player.selection() == ["Yaros"]

  player.put_down(:mouse, 300.0, 300.0)
  player.move_to(:mouse, 500.0, 400.0)
  wait(400ms)
  player.lift(:mouse)
  player.tab.right_click(globe())
  expect player.selection() == ["Yaros"]
  player.click(470.0, 400.0)
  expect player.selection() == []
}

// Whether a fragment's coast is drawn, dark or white, where it runs over another's land.
fn Player.sees_coast_over(self, fragment: Size, other: Size) -> Bool {
  (coast, below) = (@coast(fragment), @coast(other))
  overland = List
    .filled_by(coast.size - 2, i => i + 1)
    .filter(i => encloses(below, coast[i]) and below.all(at => at.angle_to(coast[i]) > 0.02))
  lined = overland.count(i => [-0.003, 0.003].any(aside => {
    color = @color_at(Rotation.about(coast[i + 1] - coast[i - 1], aside).apply(coast[i]))
    min(color.r, color.b) > 225 or max(color.r, color.g) < 125
  }))

  expect overland.size > 20
  lined * 2 > overland.size
}

test "of two loose continents the selected one is on top, both to see and to press" {
  set_time_limit(120s)
  var player = start()
  caldium = player.find("Caldium")
  onto_yaros = Rotation.between(player.center(caldium), player.center(player.find("Yaros")))
  player.set_out([posed(player.poses[caldium].then(onto_yaros), [caldium])])
  yaros = player.face_yaros()
  expect player.sees_coast_over(yaros, caldium) and not player.sees_coast_over(caldium, yaros)
  player.click(470.0, 376.0)
  expect player.selection() == ["Yaros"]

  player.tab.press("escape")
  wait(400ms)
  expect player.sees_coast_over(caldium, yaros) and not player.sees_coast_over(yaros, caldium)
  player.click(470.0, 376.0)
  expect player.selection() == ["Caldium"]
}

test "on the map, a press takes land by any of its parts, and none outside the oval" {
  set_time_limit(120s)
  player = start_on_map()
  for (across, rise, expected) in [
    (-0.35, 0.89, "Caldium"), (0.0, 0.9, ""), (0.2, 0.95, "Caldium"), (-0.6, 0.85, ""),
  ] {
    player.tap_on_map(across, rise)
    expect player.selection().join("") == expected
  }

  // Caldium is on the edge just below this, and the small globe would be at the next.
  player.tap_on_map(-0.3, 0.98)
  expect player.selection() == []
  player.tap_on_map(-0.9, -1.17)
  wait(1s)
  expect player.sees_island(player.find("Yaros"))
}

test "on the map, a press takes the land that's drawn on top" {
  set_time_limit(120s)
  var player = start_on_map()
  (fennia, yaros) = (player.find("Fennia"), player.find("Yaros"))
  both = player.center(yaros)
  player.carry(fennia, both)
  player.tab.pointer_up()
  player.press_at(both)
  player.tab.pointer_up()
  expect player.selection() == ["Fennia"]
  player.visit(yaros)
  player.press_at(both)
  expect player.selection() == ["Yaros"]
}

test "on the map, land that's drawn beside a knob can be pressed" {
  set_time_limit(120s)
  var player = start_on_map()
  (yaros, fennia) = (player.find("Yaros"), player.find("Fennia"))
  knob = player.poses[yaros].apply(player.dial(yaros).ring(3)[0])
  player.carry(fennia, knob)
  player.tab.pointer_up()
  for (aside, expected) in [(10.0, "Yaros"), (16.0, "Fennia")] {
    player.tap_on_map(0.27, 0.09)
    expect player.selection() == ["Yaros"]
    spot = player.lens.spot(knob)
    player.press_at(player.lens.place_at(spot.x + aside, spot.y))
    player.tab.pointer_up()
    expect player.selection() == [expected]
  }
}
