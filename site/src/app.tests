import test_tabs { BoundingBox, BrowserTab, css, wait }
import ./player { globe, start, start_on_map }
import ./rules/layout { posed }
import ./sphere/outline { encloses }
import ./sphere/rotation { Rotation }
import ./sphere/vector { front, right, up }

with test_tabs

test "README.md's example makes a first join" {
  set_time_limit(120s)
  player = start()
  tab = player.tab
  expect tab.is_visible("Planet 1 Classic")
  tab.click(css(".landmasses button", text: "Itheth"))
  wait(2s)
  tab.press("h")
  expect player.coaching()
    == "Itheth and Soland share the Ember Range. Fit Itheth into the gold outline."
  for _ in 0..7 { tab.press("down") }
  expect tab.texts(css(".tally")) == ["0 of 7 joins"]
  tab.press("e")
  expect player.coaching() == "Itheth is now locked to Soland."
  expect tab.texts(css(".tally")) == ["1 of 7 joins"]
}

test "the globe is drawn in the middle of the sky" {
  set_time_limit(120s)
  tab = start().tab
  expect tab.color_at(globe(), 470.0, 400.0).a == 255
  expect tab.color_at(globe(), 40.0, 400.0).a == 0
}

test "the page fits a phone, and the globe is drawn again to suit" {
  set_time_limit(120s)
  tab = start().tab
  tab.resize(360, 700)
  wait(200ms)
  expect not tab.overflows_horizontally(css("html"))
  box = tab.bounding_box(globe())
  expect box.width == 360.0 and not box.overlaps(tab.bounding_box(css(".notebook")))
  for x in [20.0, 340.0] { expect tab.color_at(globe(), x, box.height / 2.0).a == 255 }
}

test "the sound stays off after a reload" {
  set_time_limit(120s)
  tab = start().tab
  tab.click("Turn sound off")
  tab.reload()
  expect tab.is_visible("Turn sound on")
}

test "random clicks and keys never break the page" {
  set_time_limit(5m)
  start().tab.run_random_steps(40)
}

test "in a narrow window, Shift+Tab doesn't put the focus behind the globe" {
  set_time_limit(120s)
  tab = start().tab
  tab.resize(360, 700)
  tab.focus(css(".landmasses button", text: "Caldium"))
  for _ in 0..4 { tab.press("shift+tab") }
  expect tab.is_focused(css(".landmasses button", text: "Itheth"))
  expect not tab.bounding_box(css(":focus")).overlaps(tab.bounding_box(globe()))
}

test "each of the notebook's buttons is in sight when it has the focus, in any shape of window" {
  set_time_limit(5m)
  tab = start().tab
  for (width, height) in [(360, 700), (620, 320), (700, 320), (800, 1000), (1280, 800)] {
    tab.resize(width, height)
    tab.focus(css(".landmasses button", text: "Wendis"))
    for key in ["tab", "shift+tab"] {
      for _ in 1..tab.count(css(".notebook button")) {
        tab.press(key)
        box = tab.bounding_box(css(".notebook :focus"))
        middle = BoundingBox { ..box, y: box.y + box.height / 2.0, height: 1.0 }
        expect 0.0 < middle.y < F64(height) and not middle.overlaps(tab.bounding_box(globe()))
      }
    }
  }
}

test "a continent is drawn with its own outline on each pole, and across the horizon" {
  set_time_limit(5m)
  var player = start()
  fragment = player.planet.fragments[0]
  (coast, rivers) = (fragment.worn_coast(), fragment.terrain.rivers.flat_map(river => river))
  for pole in [up, up * -1.0] {
    player.set_out(
      [posed(player.pose_at(0, pole), [0])],
      rest: Rotation.between(front, pole * -1.0),
    )
    player.visit(0)
    player.tab.press("escape")
    for rolls in [0, 4] {
      for _ in 0..rolls {
        player.tab.press("down")
        wait(1500ms)
        player.note_roll(right, 0.35)
      }

      // These places are on both sides of the coast, and clear of its line and of the rivers.
      places = List
        .filled_by(60, i => fragment.center.toward(coast[i * coast.size / 60], [0.7, 1.3][i % 2]))
        .filter(place => coast.all(point => point.angle_to(place) > 0.04))
        .filter(place => rivers.all(point => point.angle_to(place) > 0.015))
        .filter(place => player.lens.carrying(player.poses[0]).spot(place).depth > 0.25)
      expect 0 < places.count(place => encloses(coast, place)) < places.size
      for place in places {
        expect player.sees_land(player.poses[0].apply(place)) == encloses(coast, place)
      }
    }
  }
}

// Whether any of the planet is drawn under the edge of a control that faces it. The sky is clear.
fn covers_planet(tab: BrowserTab, control: BoundingBox) -> Bool {
  is_bar = control.width > 100.0
  (y, count) = if is_bar { (control.y, 41) } else { (control.y + control.height, 3) }
  List
    .filled_by(count, i => control.x + control.width * F64(i) / F64(count - 1))
    .any(x => tab.color_at(globe(), x, y).a == 255)
}

fn expect_clear_planet(tab: BrowserTab) {
  for (width, height) in [(800, 380), (700, 320), (650, 260), (620, 320), (320, 480), (1500, 500)] {
    tab.resize(width, height)
    wait(400ms)
    box = tab.bounding_box(globe())
    expect tab.color_at(globe(), box.width / 2.0, box.height * 0.4).a == 255
    for control in tab.bounding_boxes(css(".controls, .zoom button")) {
      expect not covers_planet(tab, control)
      expect not control.overlaps(tab.bounding_box(css("h1")))
    }
  }
}

test "the unzoomed planet is clear of the buttons and the bar, in the game and in the film" {
  set_time_limit(5m)
  player = if each(false, true) { start_on_map() } else { start() }
  expect_clear_planet(player.tab)
  player.return_to_finished_game()
  wait(2s)
  expect player.tab.is_visible("Pause")
  expect_clear_planet(player.tab)

  for _ in 0..3 { player.tab.click("Zoom in") }
  wait(400ms)
  expect covers_planet(player.tab, player.tab.bounding_box(css(".controls")))
}

test "the planet is clear of the bar when that gives a hint, and says how to free pinned land too" {
  set_time_limit(120s)
  player = start()
  for key in ["h", "p"] { player.tab.press(key) }
  expect player.coaching().ends_with("gold outline. Press Pin or P to free Wendis.")
  expect_clear_planet(player.tab)
}

test "the globe stays where it is when the bar's words get shorter" {
  set_time_limit(120s)
  tab = start().tab
  tab.resize(700, 320)
  wait(400ms)
  tall = tab.bounding_box(css(".controls"))
  tab.press("n")
  wait(400ms)
  expect tab.bounding_box(css(".controls")).height < tall.height - 10.0
  expect not covers_planet(tab, tall) and tab.color_at(globe(), 180.0, tall.y - 8.0).a == 255
}
