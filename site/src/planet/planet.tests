import ../sphere/outline { encloses }

fn side(planet: Planet, own: Size, other: Size) -> List<Vector> {
  planet.fragments[own].coast.filter(point => point.neighbor == other).map(point => point.ancient)
}

test "the two sides of every seam were once the same line" (recipe: Recipe) {
  planet = Planet(recipe)
  expect planet.fragments.size == recipe.level.fragment_count
  for seam in planet.seams {
    (ours, theirs) = (side(planet, seam.first, seam.second), side(planet, seam.second, seam.first))
    expect ours.size == theirs.size and ours.size > 0
    for i in 1..ours.size { expect ours[i].angle_to(theirs[ours.size - i]) < 1e-6 }
    expect ours.any(point => point.angle_to(seam.middle) < 0.05)
  }
}

test "the sea has taken land from every coast, and has added none" (recipe: Recipe) {
  for fragment in Planet(recipe).fragments {
    ancient = fragment.coast.map(point => point.ancient)
    for i in 0..ancient.size by 25 { expect encloses(ancient, fragment.coast[i].worn) }
    expect encloses(fragment.worn_coast(), fragment.center)
  }
}

test "a number always gives the same planet, and the next number gives another" {
  recipe = Recipe { number: 7, level: :classic }
  expect Planet(recipe) == Planet(recipe)
  expect Planet(recipe).seams != Planet(Recipe { ..recipe, number: 8 }).seams
}

// A save holds only a recipe, so a change that fails this would alter people's games under them.
test "the first planet is the one that it has always been" {
  planet = Planet(Recipe { number: 1, level: :classic })
  expect planet.landmass_name == "Joragaea" and planet.fragments[0].name == "Wendis"
}
