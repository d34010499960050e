// Pins land and frees it, and tries to move it in every way that a player can.
import random
import test_tabs { becomes_true, css, wait }
import ../paint/lettering { letter_size }
import ../player { Player, globe, start, start_on_map }
import ../rules/layout { at, posed }
import ../sphere/rotation { Rotation }
import ../sphere/samples { east }
import ../sphere/vector { Vector, up }

with test_tabs

// The knobs that a loose fragment would have, and that are in view.
fn Player.knobs(self, fragment: Size) -> List<Vector> {
  @dial(fragment)
    .knobs_in_view(@lens.carrying(@poses[fragment]))
    .map(knob => @poses[fragment].apply(knob))
}

// A knob's disc is white on its left, beside its arrow.
fn Player.sees_knobs(self, fragment: Size) -> Bool {
  wait(400ms)
  @knobs(fragment).any(knob => {
    spot = @lens.spot(knob)
    color = @tab.color_at(globe(), spot.x - 9.5, spot.y)
    color.r > 240 and color.b > 220
  })
}

// The continents that have a red pin just above or below their names.
fn Player.pins_drawn(self) -> List<Text> {
  wait(400ms)
  size = letter_size(@lens)
  @fragments()
    .filter(i => @depth(i) > 0.0)
    .filter(i => {
      name = @name_box(i)
      [-1.3, 1.1].any(down => {
        color = @tab.color_at(globe(), name.x(), name.y() + down * size)
        color.r > 130 and color.g < 80 and (color.g - color.b).abs() < 14
      })
    })
    .map(i => @name(i))
}

// Drags from a place by 40 pixels to the right, which has to roll the planet and move no land.
fn Player.expect_roll_from(edit self, place: Vector) {
  from = @lens.spot(place)
  to = @lens.place_at(from.x + 40.0, from.y)
  selection = @selection()
  @press_at(place)
  @point_at(to)
  wait(400ms)
  @tab.pointer_up()
  @lens.turn = match @lens.projection {
    :globe => @lens.turn.then(Rotation.about(up, 40.0 / @lens.radius))
    :map => Rotation.between(place, to).then(@lens.turn)
  }

  expect @has_saved_poses() and @selection() == selection
}

test "dragging pinned land rolls the map, until it's freed" {
  set_time_limit(120s)
  var player = start_on_map()
  (tab, yaros) = (player.tab, player.find("Yaros"))
  tab.press("p")
  expect tab.is_disabled("Pin") and player.pinned_rows() == []
  expect tab.stored(:local, "progress") is none

  player.tap_on_map(0.27, 0.09)
  expect player.sees_knobs(yaros)
  tab.press("p")
  expect player.pinned_rows() == ["Yaros"] and not player.sees_knobs(yaros)
  expect player.pins_drawn() == ["Yaros"]
  expect player.coaching() == "Yaros is pinned. Press Pin or P to free it."

  player.roll_map(player.place_at(0.27, 0.09), player.place_at(0.0, 0.0))
  wait(400ms)
  expect player.lens.turn.apply(player.center(yaros)).z > 0.999 and player.sees_island(yaros)
  expect player.sees_all_of(player.find("Itheth"))
  expect player.selection() == ["Yaros"] and player.has_saved_poses()

  tab.press("p")
  expect player.pinned_rows() == [] and player.sees_knobs(yaros) and player.has_saved_poses()
  expect player.pins_drawn() == []
  expect player.coaching().starts_with("Drag it to slide it")
  player.carry(yaros, player.place_at(0.0, -0.3))
  tab.pointer_up()
  expect player.has_saved_poses(within: 1e-4)
}

test "no key, button, knob, wheel or pinch moves pinned land" {
  set_time_limit(120s)
  var player = start()
  (tab, yaros) = (player.tab, player.find("Yaros"))
  player.tap(yaros)
  tab.click("Pin")
  expect tab.is_disabled("Spin clockwise") and tab.is_disabled("Spin counterclockwise")
  for key in ["q", "q", "q", "q", "e"] { tab.press(key) }
  wait(400ms)
  expect player.sees_island(yaros) and player.has_saved_poses()

  tab.press("left")
  wait(2s)
  expect not player.sees_island(yaros)
  player.note_roll(up, -0.35)
  expect player.sees_island(yaros) and player.has_saved_poses()

  player.expect_roll_from(player.knobs(yaros)[0])
  expect player.sees_island(yaros)

  at = player.lens.spot(player.center(yaros))
  tab.finger_down(globe(), at.x, at.y)
  tab.finger_down(globe(), at.x, at.y + 100.0, finger: 2)
  tab.finger_move(globe(), at.x, at.y - 15.0)
  tab.finger_move(globe(), at.x, at.y + 115.0, finger: 2)
  tab.finger_up(finger: 2)
  tab.finger_up()
  wait(1s)
  var zoomed = copy player
  zoomed.lens.radius *= 1.3
  expect zoomed.sees_island(yaros) and not player.sees_island(yaros)

  zoomed.press_at(player.center(yaros))
  tab.scroll_by(globe(), 0.0, 400.0)
  wait(400ms)
  expect tab.is_disabled("Zoom out") and player.sees_island(yaros)
  expect player.selection() == ["Yaros"] and player.has_saved_poses()
}

test "a tap selects pinned land, and neither that nor its pin joins it to land that it fits" {
  set_time_limit(120s)
  var player = start()
  (tab, wendis, caldium) = (player.tab, player.find("Wendis"), player.find("Caldium"))
  player.set_out([at(0, [wendis]), at(4, [caldium])], rest: east(180.0))
  player.visit(wendis)
  for _ in 0..3 { tab.press("p") }
  for _ in 0..2 {
    tab.press("escape")
    player.expect_roll_from(player.center(wendis))
    player.tap(wendis)
    expect player.selection() == ["Wendis"] and player.pinned_rows() == ["Wendis"]
    player.switch_view()
  }

  tab.press("q")
  tab.reload()
  expect tab.is_visible("0 of 7 joins") and player.has_saved_poses()

  player.visit(caldium)
  tab.press("q")
  expect player.pinned_rows() == ["Wendis and Caldium"]
}

test "land locks to pinned land, and one press frees them both" {
  set_time_limit(120s)
  var player = start()
  (tab, wendis, caldium) = (player.tab, player.find("Wendis"), player.find("Caldium"))
  player.set_out([at(0, [wendis]).pinned(), at(12, [caldium])], rest: east(180.0))
  player.visit(caldium)
  player.carry(caldium, east(-8.0).apply(player.center(caldium)))
  expect player.coaching() == "That fits. Let go to lock it."
  tab.pointer_up()
  player.poses[caldium] = east(0.0)
  expect player.has_saved_poses() and player.pinned_rows() == ["Wendis and Caldium"]
  expect player.coaching() == "Caldium is now locked to Wendis. Press Pin or P to free Caldium."
  player.expect_roll_from(player.center(caldium))
  wait(1s)
  expect player.sees_all_of(wendis) and player.sees_all_of(caldium)
  expect player.pins_drawn().size == 1

  tab.press("p")
  expect player.pinned_rows() == []
  for (held, other) in [(wendis, caldium), (caldium, wendis)] {
    player.carry(held, east(10.0).apply(player.center(held)))
    tab.pointer_up()
    player.poses[other] = player.poses[held]
    expect player.has_saved_poses(within: 1e-4)
  }
}

test "a larger landmass that's dropped on pinned land shifts to meet it" {
  set_time_limit(120s)
  var player = start()
  pair = [player.find("Wendis"), player.find("Caldium")]
  player.set_out([at(0, [player.find("Itheth")]).pinned(), at(12, pair)], rest: east(180.0))
  player.visit_group(pair)
  player.carry(pair[1], east(-8.0).apply(player.center(pair[1])))
  player.tab.pointer_up()
  for member in pair { player.poses[member] = east(0.0) }
  expect player.pinned_rows() == ["Wendis, Itheth and Caldium"] and player.has_saved_poses()
}

test "a pin doesn't outrank size, or win a tie" {
  set_time_limit(120s)
  var player = start()
  (wendis, itheth, caldium) = (player.find("Wendis"), player.find("Itheth"), player.find("Caldium"))
  player.set_out([at(8, [itheth]).pinned(), at(0, [wendis]), at(4, [caldium])], rest: east(180.0))
  player.visit(caldium)
  player.tap(caldium)
  for member in [itheth, caldium] { player.poses[member] = east(0.0) }
  expect player.pinned_rows() == ["Wendis, Itheth and Caldium"] and player.has_saved_poses()
}

test "the land on top decides whether a drag slides it or rolls the planet" {
  set_time_limit(120s)
  var player = start()
  (soland, pair) = (player.find("Soland"), [player.find("Wendis"), player.find("Caldium")])
  on_top = posed(player.pose_at(soland, player.planet.fragments[pair[0]].center), [soland])
  player.set_out([at(0, pair), on_top.pinned()], rest: east(180.0))
  player.visit_group(pair)
  player.expect_roll_from(player.center(soland))
  wait(400ms)
  expect player.sees_all_of(soland) and player.sees_all_of(pair[1])

  player.set_out([at(0, pair).pinned(), on_top], rest: east(180.0))
  player.visit_group(pair)
  expect player.pins_drawn() == ["Caldium"]  // Soland covers Wendis.
  player.carry(soland, east(10.0).apply(player.center(soland)))
  player.tab.pointer_up()
  expect player.has_saved_poses(within: 1e-4) and player.selection() == ["Soland"]
}

test "P calls off a drag, and its pin shows in another tab and lasts until a new planet" {
  set_time_limit(120s)
  (player, other) = (start(), start())
  (tab, yaros) = (player.tab, player.find("Yaros"))
  player.press_at(player.center(yaros))
  player.point_at(player.open_sea())
  tab.key_down("p")
  tab.key_repeat("p")
  tab.key_up("p")
  player.point_at(player.center(player.find("Itheth")))
  tab.pointer_up()
  wait(1s)
  expect player.sees_island(yaros) and player.has_saved_poses()
  expect player.pinned_rows() == ["Yaros"] and other.pinned_rows() == ["Yaros"]
  expect player.pins_drawn() == ["Yaros"] and other.pins_drawn() == ["Yaros"]
  tab.reload()
  expect player.pinned_rows() == ["Yaros"]

  tab.click("New planet")
  tab.type(css("#planet-number"), "1")
  tab.click("Begin")
  expect player.pinned_rows() == [] and other.pinned_rows() == []
}

test "land that's pinned in one tab is put back in another that was dragging it" {
  set_time_limit(120s)
  (pinner, dragger) = (start(), start())
  yaros = pinner.find("Yaros")
  pinner.tap(yaros)
  dragger.press_at(dragger.center(yaros))
  dragger.point_at(dragger.open_sea())
  pinner.tab.press("p")
  dragger.point_at(dragger.center(dragger.find("Itheth")))
  dragger.tab.pointer_up()
  wait(1s)
  expect dragger.pinned_rows() == ["Yaros"] and dragger.sees_island(yaros)
  expect dragger.has_saved_poses()
}

test "each of eight pins shows on the map, even at its edge" {
  set_time_limit(120s)
  var player = start_on_map()
  player.set_out(player.fragments().map(i => posed(player.poses[i], [i]).pinned()))
  expect player.pins_drawn() == player.planet.fragments.map(fragment => fragment.name)
}

test "a large landmass shows one pin, whichever end of it is in view" {
  set_time_limit(120s)
  var player = start()
  members = player.all_but("Soland")
  player.set_out([at(0, members).pinned()], rest: east(180.0))
  player.visit_group(members)
  for (key, count) in [("left", 4), ("right", 8)] {
    for _ in 0..count {
      player.tab.press(key)
      wait(2s)
      player.note_roll(up, if key == "left" { -0.35 } else { 0.35 })
      expect player.pins_drawn().size == 1
    }
  }
}

test "the pins go once the landmass is whole, and the film carries pinned land off" {
  set_time_limit(5m)
  var player = start_on_map()
  (tab, wendis, soland) = (player.tab, player.find("Wendis"), player.find("Soland"))
  player.set_out([at(0, player.all_but("Soland")).pinned(), at(4, [soland])])
  expect player.pins_drawn().size == 1

  // The tap that follows mustn't select land in the film.
  player.visit(soland)
  player.press_at(player.center(wendis))
  tab.press("q")
  expect player.coaching() == "The landmass is whole!"
  tab.pointer_up()
  tab.press("p")
  expect tab.is_disabled("Pin")
  expect player.pins_drawn() == [] and player.pinned_rows() == []
  expect not player.saved().fragments.any(saved => saved.is_pinned)

  tab.set_frame_rate(4)
  expect becomes_true(30s, () => tab.is_visible("Today"))
  wait(500ms)
  player.lens.turn = Rotation.identity()
  player.poses = player.planet.poses_at(1.0)
  expect player.sees_all_of(wendis) and player.sees_island(soland) and player.pins_drawn() == []
  expect not Player { ..player, poses: player.planet.poses_at(0.0) }.sees_all_of(wendis)
}

test "a new hint passes over pinned land, unless all the land is pinned" {
  set_time_limit(120s)
  player = start()
  (tab, wendis) = (player.tab, css(".landmasses button", text: "Wendis"))
  tab.click(wendis)
  for key in ["p", "h"] { tab.press(key) }
  expect player.coaching()
    == "Umbica and Kestune share the Slate Peaks. Fit Umbica into the gold outline."

  for _ in 0..7 {
    for key in ["p", "n"] { tab.press(key) }
  }

  expect player.pinned_rows().size == 8 and player.coaching().starts_with("Umbica and Kestune")
  tab.click(wendis)
  tab.press("h")
  expect player.coaching()
    == "Wendis and Yaros share the Chalk belt. Fit Wendis into the gold outline. Press Pin or P to free Wendis."
  expect player.pinned_rows().size == 8 and player.saved().hints_taken == 2
}

test "whatever is done with the keys, the wheel and two fingers, pinned land stays where it is" {
  set_time_limit(5m)
  seed = each(1, 2)
  var player = if seed == 1 { start() } else { start_on_map() }, rng = random.new(seed)
  (tab, yaros) = (player.tab, player.find("Yaros"))
  player.set_out([posed(player.poses[yaros], [yaros]).pinned()])
  home = player.saved_pose(yaros)
  for _ in 0..10 {
    tab.click(css(".landmasses button", showing: "Yaros"))
    wait(1s)
    var is_down = [false, false]
    for _ in 0..12 {
      hand = rng.below(2)
      (x, y) =
        (player.lens.x + F64(rng.below(200) - 100), player.lens.y + F64(rng.below(200) - 100))
      match rng.below(6) {
        0 | 1 => tab.press(["q", "e", "left", "up", "n", "h", "escape"][rng.below(7)])
        2 => tab.scroll_by(globe(), 0.0, 100.0)
        3 if is_down[hand] => {
          tab.finger_up(finger: hand + 1)
          is_down[hand] = false
        }
        _ if is_down[hand] => tab.finger_move(globe(), x, y, finger: hand + 1)
        else => {
          tab.finger_down(globe(), x, y, finger: hand + 1)
          is_down[hand] = true
        }
      }
    }

    for hand in 0..2 {
      if is_down[hand] { tab.finger_up(finger: hand + 1) }
    }

    game = player.saved_game()
    expect game.is_pinned(yaros) and game.board.pose(yaros).angle_to(home) < 1e-9
  }

  expect not player.has_saved_poses()  // Other land did move.
}

test "freeing land is saved at once, and shows in another tab" {
  set_time_limit(120s)
  var player = start()
  other = start()
  _ = player.face_yaros()
  player.tab.press("p")
  expect player.pinned_rows() == ["Yaros"] and other.pinned_rows() == ["Yaros"]
  player.tab.press("p")
  expect player.pinned_rows() == [] and other.pinned_rows() == []
  expect player.pins_drawn() == []
  player.tab.reload()
  expect player.pinned_rows() == [] and player.has_saved_poses()
}

test "a click on a knob keeps the selection, but where pinned land's knob would be it's on the sea" {
  set_time_limit(120s)
  var player = start()
  _ = player.face_yaros()
  player.click(421.0, 178.0)
  expect player.selection() == ["Yaros"]
  player.tab.press("p")
  player.click(421.0, 178.0)
  expect player.selection() == [] and player.pinned_rows() == ["Yaros"]
}
