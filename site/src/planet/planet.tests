import crc { crc32 }
import ../sphere/outline { encloses }
import ../sphere/vector { right, up }
import ./lookup { fragments_showing }

fn side(planet: Planet, own: Size, other: Size) -> List<Vector> {
  planet.fragments[own].coast.filter(point => point.neighbor == other).map(point => point.ancient)
}

test "the two sides of every seam were once the same line" (recipe: Recipe) {
  planet = Planet(recipe)
  expect planet.fragments.size == recipe.level.fragment_count
  for seam in planet.seams {
    (ours, theirs) = (side(planet, seam.first, seam.second), side(planet, seam.second, seam.first))
    expect ours.size == theirs.size and ours.size > 0
    for i in 1..ours.size { expect ours[i].angle_to(theirs[ours.size - i]) < 1e-6 }
    expect ours.any(point => point.angle_to(seam.middle) < 0.05)
  }
}

test "the sea has taken land from every coast, and has added none" (recipe: Recipe) {
  for fragment in Planet(recipe).fragments {
    ancient = fragment.coast.map(point => point.ancient)
    for i in 0..ancient.size by 25 { expect encloses(ancient, fragment.coast[i].worn) }
    expect encloses(fragment.worn_coast(), fragment.center)
  }
}

// The proofs about shapes and fits take this for granted.
test "every coast and seam lies on the globe" (recipe: Recipe) {
  planet = Planet(recipe)
  coasts = planet.fragments.flat_map(fragment => fragment.coast.flat_map(point => [
    point.ancient,
    point.worn,
  ]))
  for place in coasts + planet.seams.map(seam => seam.middle) {
    expect (place.dot(place) - 1.0).abs() <= 1e-12
  }
}

test "a number always gives the same planet, and the next number gives another" {
  recipe = Recipe { number: 7, level: :classic }
  expect Planet(recipe) == Planet(recipe)
  expect Planet(recipe).seams != Planet(Recipe { ..recipe, number: 8 }).seams
}

// A save holds only a recipe, so a change that fails this would alter people's games under them.
test "the first planet is the one that it has always been" {
  planet = Planet(Recipe { number: 1, level: :classic })
  expect planet.landmass_name == "Joragaea" and planet.fragments[0].name == "Wendis"
}

// The first planets of each size, the last, and one whose fragments once collided. A few of them
// take several attempts, so these check what's thrown away too.
const sample_numbers: List<PlanetNumber> = [1, 2, 3, 4, 5, 6, 1799, 9999]

// A checksum of each part of some planets, so that a failure says which part has changed.
data Checksums {
  names: u32 = 0,
  coasts: u32 = 0,
  seams: u32 = 0,
  drift: u32 = 0,
  evidence: u32 = 0,
  scenery: u32 = 0,
}

fn add_text(edit sum: u32, text: Str) { sum = crc32(sum, "{text};") }

// Places are rounded to a millionth of the radius, since machines differ in a sine's last digits.
fn add_places(edit sum: u32, places: [Vector]) {
  for place in places {
    for part in [place.x, place.y, place.z] {
      add_text(edit sum, "{(part * 1e6).round().to_int() else panic("a place isn't a number")}")
    }
  }
}

fn Checksums.add(edit self, planet: Planet) {
  add_text(edit @names, planet.landmass_name)
  for fragment in planet.fragments {
    add_text(edit @names, fragment.name)
    add_places(edit @coasts, [fragment.center])
    for point in fragment.coast {
      add_places(edit @coasts, [point.ancient, point.worn])
      if point.neighbor is some(neighbor) { add_text(edit @coasts, "{neighbor}") }
    }

    for line in fragment.terrain.uplands + fragment.terrain.rivers {
      add_places(edit @scenery, line)
    }
  }

  for seam in planet.seams {
    add_text(edit @seams, "{seam.first} {seam.second}")
    add_places(edit @seams, [seam.middle])
  }

  for pose in planet.poses_at(0.5) + planet.poses_at(1.0) {
    add_places(edit @drift, [pose.apply(right), pose.apply(up)])
  }

  showing = Map.of(planet.clues, whole => (whole.evidence, fragments_showing(planet, whole)))
  for laid in planet.clues + planet.clues_on.flat_map(parts => parts) {
    add_text(edit @evidence, laid.evidence.name)
    add_places(edit @evidence, laid.outline + laid.marks.map(mark => mark.at * mark.size))
    for fragment in showing[laid.evidence] { add_text(edit @evidence, "{fragment}") }
  }
}

fn checksums_of(level: Level, numbers: [PlanetNumber]) -> Checksums {
  var sums = Checksums {}
  for number in numbers { sums.add(Planet(Recipe { number, level })) }

  sums
}

fn checksums(level: Level) -> Checksums { checksums_of(level, sample_numbers) }

// Don't copy new sums in here, unless old saves are still given their old planets.
test checksums {
  :gentle    => Checksums { names: 652079243, coasts: 2865054777, seams: 3910868000, drift: 1409450894, evidence: 2335231534, scenery: 1973263979 }
  :classic   => Checksums { names: 2835734963, coasts: 4118268661, seams: 516802310, drift: 1358314299, evidence: 45498539, scenery: 1699488970 }
  :shattered => Checksums { names: 3645682639, coasts: 2947909460, seams: 2167656967, drift: 913670742, evidence: 3784621607, scenery: 2257759324 }
}

// A small change to a threshold alters only a few planets in a hundred, so it takes many to see it.
// The warning above holds for these sums too.
const first_numbers: List<PlanetNumber> = List.filled_by(150, i => i + 1)

test "the first 150 Gentle planets are as they have always been" {
  set_time_limit(5m)
  expect checksums_of(:gentle, first_numbers) == Checksums {
    names: 981873311,
    coasts: 13099388,
    seams: 2003269981,
    drift: 2373458748,
    evidence: 765716486,
    scenery: 2004416586,
  }
}

test "the first 150 Classic planets are as they have always been" {
  set_time_limit(5m)
  expect checksums_of(:classic, first_numbers) == Checksums {
    names: 1870041187,
    coasts: 69138822,
    seams: 1975971667,
    drift: 2201885072,
    evidence: 1141332469,
    scenery: 2975009258,
  }
}

test "the first 150 Shattered planets are as they have always been" {
  set_time_limit(5m)
  expect checksums_of(:shattered, first_numbers) == Checksums {
    names: 3403342036,
    coasts: 473894051,
    seams: 1243136197,
    drift: 2837865313,
    evidence: 2947094837,
    scenery: 3006356160,
  }
}
