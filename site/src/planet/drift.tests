import ../sphere/outline { encloses }
import ../sphere/samples { place }
import ./planet { Planet, Recipe }

test "the drift starts from the whole landmass, and leaves no seam closed" (recipe: Recipe) {
  planet = Planet(recipe)
  expect planet.poses_at(0.0).all(pose => pose.angle_to(Rotation.identity()) < 1e-9)
  today = planet.poses_at(1.0)
  expect not planet.seams.any(seam => seam.fits(today[seam.first], today[seam.second]))
}

test "no two continents overlap today" (recipe: Recipe) { expect_no_overlap(recipe) }

test "fragments that lay north and south of each other don't collide" {
  expect_no_overlap(Recipe { number: 1799, level: :shattered })
}

fn expect_no_overlap(recipe: Recipe) {
  planet = Planet(recipe)
  today = planet.poses_at(1.0)
  coasts = List.filled_by(today.size, i => landmarks(planet.fragments[i], today[i]))
  for i, ours in coasts {
    for theirs in coasts[..i] { expect not theirs.any(point => encloses(ours, point)) }
  }
}

test "the drift spreads the land right round the equator" (recipe: Recipe) {
  centers = Planet(recipe).drifts.map(journey => journey.pose(1.0).apply(journey.start))
  for longitude in 0..360 by 30 {
    expect centers.any(center => center.dot(place(0, longitude)) > 0.0)
  }
}
