// Reads the film's rifts and tracks back from the canvas.
import test_tabs { TestColor, becomes_true, wait }
import ../planet/planet { Level, Recipe }
import ../player { Player, start_on }
import ../rules/layout { posed }
import ../rules/seam { Seam }
import ../sphere/outline { encloses }
import ../sphere/rotation { Rotation }
import ../sphere/vector { right, up }

with test_tabs

// Somebody who has finished a planet. `time` runs from 0 at the breakup to 1 today.
data Viewer { player: Player, time: F64 = 0.0 }

fn Viewer.new(level: Level, number: Int) -> Viewer {
  player = start_on(Recipe { number, level })
  player.return_to_finished_game()
  player.sharpen()
  player.tab.set_frame_rate(4)
  wait(4s)
  Viewer { player }
}

// Notes the date that the film has reached, and where that puts the land and the camera.
fn Viewer.note_date(edit self, million_years_ago: Int) {
  @time = 1.0 - F64(million_years_ago) / 240.0
  @player.poses = @player.planet.poses_at(@time)
  @player.lens.turn = match @player.lens.projection {
    :globe => Rotation.about(up, -2.2 * @time * @time).then(Rotation.about(right, 0.12))
    :map => Rotation.identity()
  }
}

fn Viewer.set_date(edit self, million_years_ago: Int) {
  @player.tab.type("Time since the breakup", "{240 - million_years_ago}")
  wait(2s)
  @note_date(million_years_ago)
}

// Rolls the globe to the right by this many presses of an arrow, or to the left if it's negative.
fn Viewer.roll(edit self, presses: Int) {
  for _ in 0..presses.abs() {
    @player.tab.press_in("Zoom in", if presses > 0 { "right" } else { "left" })
    wait(2s)
  }

  @player.note_roll(up, 0.35 * F64(presses))
}

// Those of the places that are well in view, and have no land on them.
fn Viewer.at_sea(self, places: [Vector], clearance: F64) -> List<Vector> {
  shores = @player.planet.shores_at(@time)
  coasts = List.filled_by(shores.size, i => shores[i].map(place => @player.poses[i].apply(place)))
  nearest = clearance.cos()
  places.filter(place => {
    @player.lens.spot(place).depth > 0.45
      and coasts.all(
        coast => not encloses(coast, place) and coast.all(at => at.dot(place) < nearest)
      )
  })
}

fn is_orange(color: TestColor) -> Bool { color.r > color.g > color.b and color.r > color.b + 80 }

// The share of the edge that once faced this neighbor, or the ocean, that has orange just off it.
// It's none if too little of that edge is in view.
fn Viewer.glow(self, fragment: Size, neighbor: Size?) -> F64? {
  (land, pose) = (@player.planet.fragments[fragment], @player.poses[fragment])
  center = @player.center(fragment)
  edge =
    land.coast.filter(point => point.neighbor == neighbor).map(point => pose.apply(point.ancient))
  seen = @at_sea(outline.thinned(edge, 4), 0.0)
  if seen.size < 3 { return none }
  glowing = seen.count(place => {
    [1.0, 1.7, 2.7]
      .map(pixels => pixels / @player.lens.radius)
      .any(
        out => is_orange(@player.color_at(Rotation.about(center.cross(place), out).apply(place)))
      )
  })

  F64(glowing) / F64(seen.size)
}

fn Viewer.glows(self, fragment: Size, neighbor: Size) -> Bool {
  @glow(fragment, neighbor) is some(share) and share > 0.66
}

// Places a pixel or so apart on the way that a fragment takes, where a track would show plainly.
fn Viewer.way(self, fragment: Size, from: F64, to: F64) -> List<Vector> {
  (drift, center) = (@player.planet.drifts[fragment], @player.planet.fragments[fragment].center)
  pixel = 1.0 / @player.lens.radius
  var places: List<Vector> = [drift.pose(from).apply(center)]
  for step in 0..=4000 {
    place = drift.pose(from + (to - from) * F64(step) / 4000.0).apply(center)
    if place.angle_to(places[places.size - 1]) > pixel { places.push(place) }
  }

  @at_sea(places.filter(place => place.latitude().abs() > 0.01), 0.012)  // The equator is dashed.
}

// How many separate pale dots lie along some places.
fn Viewer.dots_on(self, places: [Vector]) -> Int {
  var dots = 0, was_pale = true
  for place in places {
    is_pale = @player.color_at(place).r > 100
    if is_pale and not was_pale { dots += 1 }
    was_pale = is_pale
  }

  dots
}

// Looks at the start, the middle and the end of what can be seen of the way that it has come.
fn Viewer.sees_track_of(self, fragment: Size) -> Bool {
  way = @way(fragment, 0.0, @time)
  spare = way.size - 32
  spare >= 0 and [0, spare / 2, spare].all(at => @dots_on(way[at..at + 32]) >= 2)
}

test "the coasts that have just parted glow orange, and the old coasts don't" {
  set_time_limit(5m)
  var viewer = Viewer(:gentle, 6629)
  (yarara, aurium) = (viewer.player.find("Yarara"), viewer.player.find("Aurium"))
  viewer.set_date(200)
  expect viewer.glows(yarara, aurium) and viewer.glows(aurium, yarara)

  // A rift's glow reaches a little way round each corner.
  expect [yarara, aurium].all(
    fragment => viewer.glow(fragment, none) is some(share) and share < 0.1
  )

  viewer.set_date(220)
  for Seam { first, second, .. } in viewer.player.planet.seams {
    expect viewer.glows(first, second) and viewer.glows(second, first)
  }
}

test "today no coast glows, and a dotted track shows the way that each continent has come" {
  set_time_limit(5m)
  var viewer = Viewer(:classic, 1)
  tab = viewer.player.tab
  expect becomes_true(30s, () => tab.is_visible("Today"))
  wait(500ms)
  viewer.note_date(0)
  for name in ["Itheth", "Soland"] {
    fragment = viewer.player.find(name)
    sides =
      List.filled_by(8, other => viewer.glow(fragment, Size(other))) + [viewer.glow(fragment, none)]
    expect sides.has(some(0.0)) and sides.all(share => share is none or share == 0.0)

    here = viewer.player.lens.spot(viewer.player.center(fragment))
    expect viewer.way(fragment, 0.0, 1.0).all(place => viewer.player.lens.spot(place).x < here.x)
    expect viewer.sees_track_of(fragment)
  }

  // The other tracks show where the landmass was, but for Kestune's, which is all under Kestune.
  viewer.roll(6)
  for name in ["Wendis", "Umbica", "Yaros", "Fennia", "Caldium"] {
    expect viewer.sees_track_of(viewer.player.find(name))
  }
}

test "partway through the film, a track goes only as far as its continent has come" {
  set_time_limit(5m)
  var viewer = Viewer(:classic, 1)
  viewer.set_date(100)
  itheth = viewer.player.find("Itheth")
  expect viewer.sees_track_of(itheth)

  viewer.roll(-3)
  ahead = viewer.way(itheth, viewer.time, 1.0)
  expect ahead.size >= 32 and viewer.dots_on(ahead) == 0
}

test "the map shows the rifts too" {
  set_time_limit(5m)
  var viewer = Viewer(:gentle, 6629)
  viewer.player.switch_view()
  viewer.set_date(200)
  (yarara, aurium) = (viewer.player.find("Yarara"), viewer.player.find("Aurium"))
  expect viewer.glows(yarara, aurium) and viewer.glows(aurium, yarara)
}

test "Shattered 1's film plays on the map, and the globe follows the drift whenever it's shown" {
  set_time_limit(5m)
  var player = start_on(Recipe { number: 1, level: :shattered })
  player.switch_view()
  site = Rotation.about(right, 2.0)
  player.set_out([posed(site, player.fragments()[..11])], rest: site)
  player.visit(11)
  player.tab.press("q")
  expect player.coaching() == "The landmass is whole!"
  player.sharpen()
  player.tab.set_frame_rate(4)
  wait(2s)

  var viewer = Viewer { player }
  viewer.set_date(120)
  before = viewer.player.picture()
  viewer.player.switch_view()
  viewer.note_date(120)
  expect viewer.player.sees_all_of(viewer.player.nearest_fragment())
  viewer.player.switch_view()
  expect viewer.player.tab.is_visible("120 million years ago") and viewer.player.picture() == before

  viewer.set_date(0)
  for fragment in 0..12 { expect viewer.player.sees_name(fragment) }
  traveled = viewer.player.fragments().filter(i => viewer.way(i, 0.0, 1.0).size >= 64)
  expect traveled.size >= 6 and traveled.all(fragment => viewer.sees_track_of(fragment))

  viewer.set_date(240)
  viewer.player.switch_view()
  viewer.note_date(240)
  expect viewer.player.planet.seams.all(seam => viewer.player.sees_land(seam.middle))
}
