import math { pi }
import ../planet/planet { Planet, Recipe }
import ./camera { best_view }
import ./outline { encloses }
import ./rotation { Rotation }
import ./samples { Place, Turn }
import ./vector { front, right, up }

// The formula as the textbooks give it.
fn hammer(place: Vector) -> MapPoint {
  (latitude, half) = (place.latitude(), place.longitude() / 2.0)
  scale = (1.0 + latitude.cos() * half.cos()).sqrt()
  MapPoint { across: latitude.cos() * half.sin() / scale, up: latitude.sin() / scale }
}

fn distance(a: MapPoint, b: MapPoint) -> F64 { (a.across - b.across).hypot(a.up - b.up) }

test "every place is in the oval, where Hammer put it, and is found there again" (
  at: Place,
  turn: Turn,
) {
  for place in [at.vector(), turn.rotation().apply(at.vector())] {
    point = point_of(place)
    expect point.reach() < 1.0 + 1e-12 and distance(point, hammer(place)) < 1e-7
    expect place_at(point).angle_to(place) < 1e-7
  }
}

type Hundredths = Int where -150 <= it <= 150

test "no two points inside the oval show the same place, and those outside give its edge" (
  across: Hundredths,
  rise: Hundredths,
) {
  point = MapPoint { across: F64(across) / 100.0, up: F64(rise) / 100.0 }
  place = place_at(point)
  expect place.length().is_near(1.0, 1e-12)
  if point.reach() < 0.9999 { expect distance(point_of(place), point) < 1e-7 }
  if point.reach() > 1.0 { expect place.x == 0.0 and place.z <= 0.0 }
}

// What a canvas does with a polygon, by the nonzero rule.
fn fills(corners: [MapPoint], point: MapPoint) -> Bool {
  var turns = 0
  for i, from in corners {
    to = corners[(i + 1) % corners.size]
    if (from.up <= point.up) == (to.up <= point.up) { continue }
    across = from.across + (to.across - from.across) * (point.up - from.up) / (to.up - from.up)
    if across > point.across {
      turns += if to.up > from.up { 1 } else { -1 }
    }
  }

  turns != 0
}

// The share of the oval that an outline is drawn over. Outside the oval, the edge counts instead.
pub fn share_covered(outline: [Vector]) -> F64 {
  corners = polygon(outline)
  var twice_area = 0.0
  for i, from in corners {
    to = corners[(i + 1) % corners.size]
    cross = from.across * to.up - from.up * to.across
    is_outside = max(from.reach(), to.reach()) > 1.001
    twice_area += if is_outside {
      cross.atan2(from.across * to.across + from.up * to.up)
    } else {
      cross
    }
  }

  twice_area.abs() / 2.0 / pi
}

// The share of the globe that it covers, by adding up spherical triangles.
fn true_share(corners: [Vector]) -> F64 {
  hub = outline.middle(corners)
  var area = 0.0
  for i, a in corners {
    b = corners[(i + 1) % corners.size]
    area += 2.0 * hub.dot(a.cross(b)).atan2(1.0 + hub.dot(a) + a.dot(b) + b.dot(hub))
  }

  area.abs() / 4.0 / pi
}

// Poses that put a place on the very top or bottom, or on the edge, and then spin it there.
fn awkward_poses(place: Vector, spin: F64) -> List<Rotation> {
  [up, up * -1.0, front * -1.0, Vector.at(1.4, pi), Vector.at(-0.8, pi)].map(
    goal => Rotation.between(place, goal).then(Rotation.about(goal, spin))
  )
}

test "a continent covers its true share of the oval wherever it lies" (
  recipe: Recipe,
  choice: u8,
  turn: Turn,
) {
  fragments = Planet(recipe).fragments
  fragment = fragments[Int(choice) % fragments.size]
  (coast, spin) = (fragment.worn_coast(), F64(turn.angle).to_radians())
  for pose in awkward_poses(fragment.center, spin)
      + awkward_poses(coast[0], spin)
      + [turn.rotation()] {
    expect share_covered(coast.map(place => pose.apply(place))).is_near(true_share(coast), 2e-5)
  }
}

test "coasts and clues are filled just where they enclose a place, even at the top and bottom" (
  recipe: Recipe,
  choice: u8,
  turn: Turn,
) {
  set_time_limit(2m)
  world = Planet(recipe)
  outlines =
    world.fragments.map(fragment => fragment.worn_coast()) + world.clues.map(clue => clue.outline)
  shape = outlines[Int(choice) % outlines.size]
  corner = shape[Int(choice) * 7 % shape.size]
  for pose in awkward_poses(corner, F64(turn.angle).to_radians()) + [turn.rotation()] {
    seen = shape.map(place => pose.apply(place))
    corners = polygon(seen)
    near = List.filled_by(
      12,
      i => Rotation.about([up, right, front][i % 3], F64(i - 6) * 0.012).apply(pose.apply(corner)),
    )
    all_over = List.filled_by(40, i => Vector.at((F64(i) / 19.6 - 0.995).asin(), F64(i) * 2.4))
    for place in near + all_over {
      if seen.any(at => at.angle_to(place) < 0.02) or point_of(place).reach() > 0.99999 { continue }
      expect fills(corners, point_of(place)) == encloses(seen, place)
    }
  }
}

test "a line right round the planet keeps close to its true course, and is never streaked" (
  turn: Turn,
) {
  circle = List.filled_by(73, i => turn.rotation().apply(Vector.at(F64(i * 5).to_radians(), 0.0)))
  axis = turn.rotation().apply(right)
  for part in parts(circle) {
    for i in 1..part.size {
      (from, to) = (part[i - 1], part[i])
      middle = MapPoint { across: (from.across + to.across) / 2.0, up: (from.up + to.up) / 2.0 }
      truth = point_of(place_at(from).toward(place_at(to), 0.5))
      expect distance(from, to) < 0.11 and place_at(to).dot(axis).abs() < 1e-7

      // That's about half a pixel. A place on the edge is true on either side.
      expect (middle.across.abs() - truth.across.abs()).hypot(middle.up - truth.up) < 0.002
    }
  }
}

test "Classic 1's continents cover the shares that the owner measured" {
  world = Planet(Recipe { number: 1, level: :classic })
  (poses, view) = (world.poses_at(1.0), best_view(world.centers_at(1.0)))
  shares = List.filled_by(8, i => {
    100.0 * share_covered(
      world.fragments[i].worn_coast().map(place => poses[i].then(view).apply(place))
    )
  })

  (yaros, caldium) = (2, 7)
  expect shares[yaros].to_fixed(2) == "3.03" and shares[caldium].to_fixed(2) == "2.10"
  expect math.sum(shares).to_fixed(1) == "19.2"
  for pose in awkward_poses(world.fragments[yaros].center, 0.0) {
    seen = world.fragments[yaros].worn_coast().map(place => pose.apply(place))
    expect parts(seen).size > 1 and (100.0 * share_covered(seen)).to_fixed(2) == "3.03"
  }
}
