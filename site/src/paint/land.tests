// Reads the clues, the rims and the seams back from the canvas.
import test_tabs { TestColor, css, wait }
import ../planet/clue { Mark }
import ../planet/evidence { Evidence }
import ../planet/lookup { clue_of, seam_between }
import ../planet/planet { PlanetNumber, Recipe }
import ../player { Player, globe, start, start_on, start_on_map }
import ../rules/layout { at }
import ../sphere/outline { encloses }
import ../sphere/rotation { Rotation }
import ../sphere/samples { east }
import ../sphere/vector { Vector, front, up }
import ./colors { brightness, darkest, distance, rgb }

with test_tabs

// Two points on the lines of each peak or symbol, in its square from -10 to 10.
table inked_points(evidence: Evidence) -> List<(F64, F64)> {
  :ember or :slate or :ochre => [(-2.5, -6.0), (2.5, -6.0)]
  :chalk                     => [(-4.0, -4.0), (0.0, 0.0)]
  :basalt                    => [(-6.0, -2.0), (2.0, 4.0)]
  :jade                      => [(0.0, -3.0), (0.0, 4.0)]
  :ammonite                  => [(-6.0, 0.0), (0.0, 5.5)]
  :fern                      => [(0.0, 0.0), (-3.5, 4.0)]
  :trilobite                 => [(0.0, -9.0), (-3.0, 1.0)]
  :fish                      => [(9.0, 0.0), (-4.0, 0.0)]
  :tracks                    => [(0.0, -7.0), (4.25, 1.0)]
  :dragonfly                 => [(0.0, 7.0), (-6.75, -6.25)]
  :shell                     => [(0.0, 8.0), (-4.0, 3.5)]
  :bone                      => [(-1.0, -1.0), (1.0, 1.0)]
}

// The sunlight tints everything a little, so a color also has to be nearer than all of its rivals.
fn looks_like(color: TestColor, expected: Vector, rivals: [Vector]) -> Bool {
  error = distance(color, expected)
  error < 70.0 and rivals.all(rival => error < distance(color, rival))
}

// Where a point of a mark's square lies on the ancient landmass. Marks stand upright on the screen.
fn place_in(lens: Lens, mark: Mark, x: F64, y: F64) -> Vector {
  flat = Vector { x: x * mark.size / 10.0, y: -y * mark.size / 10.0, z: 1.0 }
  lens.turn.inverse().apply(Rotation.between(front, lens.turn.apply(mark.at)).apply(flat.unit()))
}

fn is_under(lens: Lens, clue: Clue, mark: Mark, place: Vector) -> Bool {
  if clue.evidence.kind != :mountains { return place.angle_to(mark.at) < mark.size * 1.1 }
  corners = [(0.0, -12.0), (12.0, 7.0), (0.0, 9.0), (-12.0, 7.0)]
  encloses(corners.map(((x, y)) => place_in(lens, mark, x, y)), place)
}

// Places just inside both edges of a bed, where none of its marks is in the way.
fn bare_places(lens: Lens, clue: Clue) -> List<Vector> {
  (edge, half) = (clue.outline, clue.outline.size / 2)
  List
    .filled_by(half - 2, i => (edge[i + 1], edge[edge.size - 2 - i]))  // Not the line at each end.
    .flat_map(((left, right)) => [left.toward(right, 0.15), right.toward(left, 0.15)])
    .filter(place => not clue.marks.any(mark => is_under(lens, clue, mark, place)))
}

// The canvas's colors at those of the places that are inland, and clear of the fragment's name.
fn colors_on(player: Player, fragment: Size, places: [Vector]) -> List<TestColor> {
  (lens, name) = (player.lens.carrying(player.poses[fragment]), player.name_box(fragment))
  coast = player.planet.fragments[fragment].worn_coast()
  places
    .filter(place => encloses(coast, place) and coast.all(point => point.angle_to(place) > 0.008))
    .filter(place => {
      spot = lens.spot(place)
      not (name.left <= spot.x <= name.right and name.top <= spot.y <= name.bottom)
    })
    .map(place => player.color_at(player.poses[fragment].apply(place)))
}

// A few places may lie under a nearer peak, or another clue. No colors at all is a failure.
fn mostly_like(colors: [TestColor], expected: Vector, rivals: [Vector]) -> Bool {
  colors.count(color => looks_like(color, expected, rivals)) * 3 > colors.size * 2
}

// What the canvas lacks of a clue, on a fragment that's in view.
fn missing_parts(player: Player, fragment: Size, clue: Clue) -> List<Text> {
  (lens, kind) = (player.lens.carrying(player.poses[fragment]), clue.evidence)
  bare_land = (upland_colors + [lowland]).map(rgb)
  bed = if kind.kind == :mountains {
    (rgb(kind.color) + bare_land[0]) / 2.0
  } else {
    rgb(kind.color)
  }

  inked =
    clue.marks.flat_map(mark => inked_points(kind).map(((x, y)) => place_in(lens, mark, x, y)))

  var missing = List<Text>()
  if not mostly_like(colors_on(player, fragment, bare_places(lens, clue)), bed, bare_land) {
    missing.push("the bed of {kind.title} on {player.name(fragment)}")
  }

  if not mostly_like(colors_on(player, fragment, inked), rgb(kind.ink), bare_land + [bed]) {
    missing.push("the marks of {kind.title} on {player.name(fragment)}")
  }

  missing
}

fn named_for(player: Player, kind: Evidence) -> List<Text> {
  player.tab.texts(css("li:has([aria-label='{kind.title}']) > button"))
}

fn expect_every_clue(edit player: Player) {
  player.sharpen()
  for fragment in 0..player.poses.size {
    player.visit(fragment)
    named = player.planet.clues.filter(
      clue => named_for(player, clue.evidence).has(player.name(fragment))
    )
    expect not named.is_empty()
    expect named.flat_map(clue => missing_parts(player, fragment, clue)) == []
  }
}

test "every clue shows on each continent that the notebook names for it" {
  set_time_limit(5m)
  var player = start()
  expect named_for(player, :ember) == ["Wendis", "Itheth", "Soland", "Caldium"]
  expect named_for(player, :chalk) == ["Wendis", "Yaros", "Fennia", "Kestune"]
  expect named_for(player, :bone) == ["Itheth", "Fennia"]
  expect_every_clue(edit player)
}

test "each kind of evidence that the first planet lacks shows wherever the notebook names it" {
  set_time_limit(5m)
  var player = start_on(Recipe { number: 1, level: :shattered })
  others: List<Evidence> = [:ochre, :jade, :ammonite, :fish, :tracks, :dragonfly]
  expect others.all(kind => named_for(player, kind).size >= 2)
  expect_every_clue(edit player)
}

test "the map shows the Beast bones on both Itheth and Fennia" {
  set_time_limit(5m)
  player = start_on_map()
  bones = clue_of(player.planet, :bone)
  (bed, ink, bare_land) =
    (rgb(Evidence.bone.color), rgb(Evidence.bone.ink), (upland_colors + [lowland]).map(rgb))
  for fragment in [player.find("Itheth"), player.find("Fennia")] {
    lens = player.lens.carrying(player.poses[fragment])
    expect mostly_like(colors_on(player, fragment, bare_places(lens, bones)), bed, bare_land)

    // Marks aren't bent on the map, and their lines are so fine that a pixel is only part ink.
    inked = bones.marks.flat_map(mark => inked_points(:bone).map(((x, y)) => {
      (spot, scale) = (lens.spot(mark.at), mark.size * lens.radius / 10.0)
      lens.place_at(spot.x + x * scale, spot.y + y * scale)
    }))

    expect mostly_like(colors_on(player, fragment, inked), (ink + bed) / 2.0, [bed])
  }
}

// The color of a peak's shaded side.
fn shaded(range: Evidence) -> Vector { rgb(range.color) * 0.62 + rgb(range.ink) * 0.38 }

// Whether the mark shows as a peak of its own range, or as a symbol on its own color.
fn is_recognizable(player: Player, fragment: Size, kind: Evidence, mark: Mark) -> Bool {
  lens = player.lens.carrying(player.poses[fragment])
  rivals = Evidence.all.filter(other => other != kind)
  if kind.kind == :mountains {
    side = [(1.5, -3.0), (3.0, -1.0), (4.0, 2.0), (4.0, 5.0), (6.5, 4.0)]
    colors = colors_on(player, fragment, side.map(((x, y)) => place_in(lens, mark, x, y)))
    ranges = rivals.filter(other => other.kind == :mountains).map(shaded)
    return colors.count(color => looks_like(color, shaded(kind), ranges)) >= 4
  }

  square = List.filled_by(49, i => place_in(lens, mark, F64(i % 7 - 3) * 2.0, F64(i / 7 - 3) * 2.0))
  (colors, beds) = (colors_on(player, fragment, square), rivals.map(other => rgb(other.color)))
  bed = colors.count(color => looks_like(color, rgb(kind.color), beds))
  ink = colors.count(color => looks_like(color, rgb(kind.ink), []))
  bed >= 8 and ink >= 2 and (bed + ink) * 4 > colors.size * 3
}

// Zooms all the way in on a continent, and returns the clues in its row. Each has to be
// recognizable.
fn recognized_clues(number: PlanetNumber, name: Str) -> List<Evidence> {
  var player = start_on(Recipe { number, level: :shattered })
  fragment = player.find(name)
  player.visit(fragment)
  player.zoom_in_fully()
  listed = player.planet.clues.filter(clue => named_for(player, clue.evidence).has(name))
  hidden = listed.filter(
    clue => not clue.marks.any(mark => is_recognizable(player, fragment, clue.evidence, mark))
  )
  expect hidden.map(clue => clue.evidence) == []
  listed.map(clue => clue.evidence)
}

test "a belt that lies under a fossil bed can be recognized, and so can the fossils" {
  set_time_limit(120s)
  expect recognized_clues(585, "Eskica") == [:ember, :chalk, :basalt, :dragonfly]
}

test "a belt that lies under a range can be recognized, and so can the range" {
  set_time_limit(120s)
  expect recognized_clues(1782, "Varica") == [:ember, :basalt, :ochre]
}

test "a range isn't listed for a continent that has only a speck of it" {
  set_time_limit(120s)
  expect recognized_clues(4259, "Zephora") == [:ochre, :dragonfly, :fish, :ammonite]
}

// The brightness of each of a few pixels, on a short walk across a fragment's edge at this corner.
fn across_edge(player: Player, fragment: Size, edge: [Vector], corner: Size) -> List<Int> {
  along = edge[corner + 1] - edge[corner - 1]
  List.filled_by(9, i => {
    place = Rotation.about(along, F64(i - 4) * 0.001).apply(edge[corner])
    brightness(player.color_at(player.poses[fragment].apply(place)))
  })
}

// Whether something darker or lighter than both ends of a walk lies between them.
fn has_line(walk: [Int]) -> Bool {
  (first, last) = (walk[0], walk[walk.size - 1])
  walk.any(seen => seen < min(first, last) - 25 or seen > max(first, last) + 25)
}

fn edge_facing(player: Player, fragment: Size, neighbor: Size) -> List<Vector> {
  player.planet.fragments[fragment].coast
    .filter(point => point.neighbor == neighbor)
    .map(point => point.ancient)
}

// Looks at the seam between two fragments that are joined and in view, where one clue crosses it.
fn expect_seam_line(player: Player, names: [Str], crossing: Evidence) {
  (first, second) = (player.find(names[0]), player.find(names[1]))
  clue = clue_of(player.planet, crossing)
  (edge, coast) = (edge_facing(player, first, second), player.planet.fragments[first].worn_coast())
  coast_line = darkest(across_edge(player, first, coast, coast.size / 2))
  lens = player.lens.carrying(player.poses[first])
  var bare = 0, crossed = 0
  for corner in 3..edge.size - 3 {
    (place, walk) = (edge[corner], across_edge(player, first, edge, corner))
    if clue.outline.any(rim => rim.angle_to(place) < 0.015) { continue }
    if clue.marks.any(mark => is_under(lens, clue, mark, place)) { continue }
    if encloses(clue.outline, place) {
      expect not has_line(walk)
      crossed += 1
    } else {
      expect has_line(walk) and darkest(walk) > coast_line + 60
      bare += 1
    }
  }

  expect bare > 10 and crossed > 0
}

test "a line that's fainter than a coast shows along a locked seam, and not across its clue" {
  set_time_limit(5m)
  var player = start()
  (name, clue) = each(("Caldium", Evidence.basalt), ("Wendis", Evidence.shell))
  pair = [player.find("Fennia"), player.find(name)]
  player.set_out([at(0, pair)], rest: Rotation.about(up, 3.0))
  player.sharpen()
  player.visit_group(pair)
  player.tab.press("escape")
  wait(400ms)
  expect_seam_line(player, ["Fennia", name], clue)
}

test "land glows and locks across the map's edge, and the globe then shows the seam" {
  set_time_limit(5m)
  var player = start_on_map()
  (wendis, caldium) = (player.find("Wendis"), player.find("Caldium"))
  seam = seam_between(player.planet, wendis, caldium)
  far_off = Rotation.between(front, seam.middle * -1.0)
  player.set_out([at(0, [wendis]), at(12, [caldium])], rest: far_off)

  // The strait between them is dragged to the edge.
  strait = east(6.0).apply(seam.middle)
  player.roll_map(strait, player.place_at(0.0, 0.0))
  player.roll_map(strait, player.place_at(0.999, 0.0))
  expect (player.lens.spot(player.center(wendis)).x < player.lens.x)
    != (player.lens.spot(player.center(caldium)).x < player.lens.x)

  player.carry(caldium, east(-8.0).apply(player.center(caldium)))
  expect player.coaching() == "That fits. Let go to lock it."
  wait(400ms)
  coast = player.coast(caldium)
  cape =
    player.lens.spot(coast.max_by(place => player.lens.turn.apply(place).z) else panic("no coast"))
  rim = player.tab.color_at(globe(), cape.x + 2.5.copysign(player.lens.x - cape.x), cape.y)
  expect rim.r > rim.g > rim.b * 2  // This is gold.
  player.tab.pointer_up()
  expect player.coaching() == "Caldium is now locked to Wendis."
  board = player.saved_game().board
  expect board.pose(wendis) == east(0.0) and board.pose(caldium) == east(0.0)

  player.poses[caldium] = east(0.0)
  player.switch_view()
  player.sharpen()
  player.visit_group([wendis, caldium])
  player.tab.press("escape")
  wait(400ms)
  expect_seam_line(player, ["Wendis", "Caldium"], :ember)
}
