import ./planet { Planet, Recipe }

fn is_marked(world: Planet, first: Size, second: Size, middle: Vector) -> Bool {
  world.clues.any(
    clue => clue.marked_on.has(first)
      and clue.marked_on.has(second)
      and encloses(clue.outline, middle)
  )
}

test "evidence that survives on both sides of a seam ties every fragment to the rest" (
  recipe: Recipe,
) {
  world = Planet(recipe)
  marked = world.seams.filter(seam => is_marked(world, seam.first, seam.second, seam.middle))
  var reached: Set<Size> = Set.of([0])
  for _ in world.fragments {
    for seam in marked {
      if reached.has(seam.first) { reached.add(seam.second) }
      if reached.has(seam.second) { reached.add(seam.first) }
    }
  }

  expect reached.size == world.fragments.size
  expect world.clues.all(clue => clue.marked_on.size >= 2)
  expect Kind.all.all(kind => world.clues.any(clue => clue.evidence.kind == kind))
}

test "a fragment is given to draw every clue that's found on it, with all its marks there" (
  recipe: Recipe,
) {
  world = Planet(recipe)
  for whole in world.clues {
    for fragment in whole.found_on {
      coast = world.fragments[fragment].worn_coast()
      part = world.clues_on[fragment].first_where(part => part.evidence == whole.evidence)
        else panic("the clue is left out")
      expect part.outline == whole.outline and whole.outline.any(place => encloses(coast, place))
      expect whole.marks.all(mark => part.marks.has(mark) or not encloses(coast, mark.at))
    }
  }
}

test "a clue counts on just the fragments where one of its marks stands today" (recipe: Recipe) {
  world = Planet(recipe)
  for whole in world.clues {
    for i, fragment in world.fragments {
      coast = fragment.worn_coast()
      expect whole.marked_on.has(i) == whole.marks.any(mark => encloses(coast, mark.at))
    }
  }
}

test "a sliver doesn't count, but is still given to its fragment to draw" {
  world = Planet(Recipe { number: 32, level: :classic })
  zephara = world.fragments.find_where(fragment => fragment.name == "Zephara") else panic("no land")
  shells = world.clues_on[zephara].first_where(part => part.evidence == :shell)
    else panic("the sliver is left out")
  expect shells.found_on.has(zephara) and not shells.marked_on.has(zephara)
}
