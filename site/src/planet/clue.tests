import ./planet { Planet, Recipe }

fn is_marked(world: Planet, first: Size, second: Size, middle: Vector) -> Bool {
  world.clues.any(
    clue => clue.found_on.has(first)
      and clue.found_on.has(second)
      and encloses(clue.outline, middle)
  )
}

test "evidence that survives on both sides of a seam ties every fragment to the rest" (
  recipe: Recipe,
) {
  world = Planet(recipe)
  marked = world.seams.filter(seam => is_marked(world, seam.first, seam.second, seam.middle))
  var reached: Set<Size> = Set.of([0])
  for _ in world.fragments {
    for seam in marked {
      if reached.has(seam.first) { reached.add(seam.second) }
      if reached.has(seam.second) { reached.add(seam.first) }
    }
  }

  expect reached.size == world.fragments.size
  expect world.clues.all(clue => clue.found_on.size >= 2)
  expect Kind.all.all(kind => world.clues.any(clue => clue.evidence.kind == kind))
}
