import ../sphere/rotation { Rotation }
import ./lookup { fragment_named, fragments_showing }
import ./planet { Planet, PlanetNumber, Recipe }

fn is_marked(world: Planet, first: Size, second: Size, middle: Vector) -> Bool {
  world.clues.any(
    clue => clue.counts_on.has(first)
      and clue.counts_on.has(second)
      and encloses(clue.outline, middle)
  )
}

test "evidence that survives on both sides of a seam ties every fragment to the rest" (
  recipe: Recipe,
) {
  world = Planet(recipe)
  marked = world.seams.filter(seam => is_marked(world, seam.first, seam.second, seam.middle))
  var reached: Set<Size> = Set.of([0])
  for _ in world.fragments {
    for seam in marked {
      if reached.has(seam.first) { reached.add(seam.second) }
      if reached.has(seam.second) { reached.add(seam.first) }
    }
  }

  expect reached.size == world.fragments.size
  expect world.clues.all(clue => clue.counts_on.size >= 2)
  expect Kind.all.all(kind => world.clues.any(clue => clue.evidence.kind == kind))
}

test "a fragment is given to draw every clue that's found on it, with all its marks there" (
  recipe: Recipe,
) {
  world = Planet(recipe)
  for whole in world.clues {
    for fragment in fragments_showing(world, whole) {
      coast = world.fragments[fragment].worn_coast()
      part = world.clues_on[fragment].first_where(part => part.evidence == whole.evidence)
        else panic("the clue is left out")
      expect part.outline == whole.outline
      expect whole.marks.all(mark => part.marks.has(mark) or not encloses(coast, mark.at))
    }
  }
}

fn expect_counts(recipe: Recipe) {
  world = Planet(recipe)
  for whole in world.clues {
    for i, fragment in world.fragments {
      coast = fragment.worn_coast()
      standing = whole.marks.filter(mark => encloses(coast, mark.at))
      is_scrap = whole.evidence.kind == :mountains
        and standing.all(mark => places_on(mark).count(place => encloses(coast, place)) < 60)
      expect if whole.counts_on.has(i) {
        not standing.is_empty()
      } else {
        standing.is_empty() or is_scrap
      }
    }
  }
}

test "a clue counts just where one of its marks stands today, unless that's a scrap of a peak" (
  recipe: Recipe,
) {
  expect_counts(recipe)
}

test "on the six planets that have a scrap of a peak, every other mark on land makes its clue count" {
  for number in [1675, 6272] {
    expect_counts(Recipe { number: PlanetNumber(number), level: :classic })
  }

  for number in [206, 2341, 4259, 9461] {
    expect_counts(Recipe { number: PlanetNumber(number), level: :shattered })
  }
}

test "a sliver doesn't count, but is still given to its fragment to draw" {
  world = Planet(Recipe { number: 32, level: :classic })
  zephara = fragment_named(world, "Zephara")
  shells = world.clues_on[zephara].first_where(part => part.evidence == :shell)
    else panic("the sliver is left out")
  expect fragments_showing(world, shells).has(zephara) and not shells.counts_on.has(zephara)
}

// A hundred places that are spread evenly over a mark.
fn places_on(mark: Mark) -> List<Vector> {
  List.filled_by(100, i => {
    out = Rotation.about(mark.at.tangent(), 0.9 * mark.size * ((F64(i) + 0.5) / 100.0).sqrt())
    out.then(Rotation.about(mark.at, F64(i) * 2.4)).apply(mark.at)
  })
}

// A peak's feet reach a little farther than any symbol does.
fn lies_on(kind: Evidence, marks: [Mark], place: Vector) -> Bool {
  reach = if kind.kind == :mountains { 1.17 } else { 1.1 }
  marks.any(mark => mark.at.angle_to(place) < mark.size * reach)
}

// A plain model of the painter, which lays every bed, then every mark, and then the raised ones. It
// says whether a place on one of a clue's marks shows only that clue. A symbol that isn't raised is
// mere lines, so what's under it shows.
fn is_own_paint(world: Planet, own: Size, place: Vector) -> Bool {
  if world.clues.find_last_where(clue => lies_on(clue.evidence, clue.raised, place)) is some(top) {
    return top == own
  }

  is_solid = world.clues[own].evidence.kind == :mountains
  for i, other in world.clues {
    is_on_mark = lies_on(other.evidence, other.marks, place)
    if i < own and not is_solid and is_on_mark { return false }
    if i > own and (is_on_mark or (not is_solid and encloses(other.outline, place))) {
      return false
    }
  }

  true
}

// A symbol that the coast cuts is still known by its bed, but a scrap of a peak is nothing.
fn can_be_found(world: Planet, own: Size, fragment: Size) -> Bool {
  coast = world.fragments[fragment].worn_coast()
  least = if world.clues[own].evidence.kind == :mountains { 42 } else { 22 }
  world.clues[own].marks.filter(mark => encloses(coast, mark.at)).any(mark => {
    on_land = places_on(mark).filter(place => encloses(coast, place))
    own_paint = on_land.count(place => is_own_paint(world, own, place))
    on_land.size >= least and own_paint * 5 >= on_land.size * 4
  })
}

fn hidden_clues(recipe: Recipe) -> List<Text> {
  world = Planet(recipe)
  var hidden = List<Text>()
  for i, whole in world.clues {
    for fragment in whole.counts_on.filter(fragment => not can_be_found(world, i, fragment)) {
      hidden.push("{whole.evidence.title} on {world.fragments[fragment].name}")
    }
  }

  hidden
}

test "wherever a clue counts, one of its marks is four fifths free of other clues' paint" (
  recipe: Recipe,
) {
  set_time_limit(5m)
  expect hidden_clues(recipe) == []
}

test "no clue that counts is hidden on the first Shattered planets, whose clues overlap most often" {
  set_time_limit(5m)
  numbers = List.filled_by(60, i => PlanetNumber(i + 1)) + [206, 585, 1751, 1782, 4259]
  expect numbers.flat_map(number => hidden_clues(Recipe { number, level: :shattered })) == []
}

test "two clues whose best marks touch both count" {
  set_time_limit(120s)
  for number in [3322, 3787, 4934, 5366, 6007, 8783] {
    recipe = Recipe { number: PlanetNumber(number), level: :shattered }
    world = Planet(recipe)
    for whole in world.clues {
      expect whole.counts_on
        == fragments_showing(world, whole).filter(i => keeps_any(world.fragments[i], whole.marks))
    }

    expect hidden_clues(recipe) == []
  }
}
