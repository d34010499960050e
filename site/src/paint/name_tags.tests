// Reads the continents' names back from the canvas.
import test_tabs { wait }
import ../planet/evidence { Evidence }
import ../planet/lookup { clue_of }
import ../player { Player, globe, start, start_on_map }
import ../sphere/outline { encloses }
import ../sphere/rotation { Rotation }
import ../sphere/vector { right }
import ./colors { brightness, darkest, distance, rgb }

with test_tabs

test "the map shows all eight names, each at its continent, and Caldium's on just one part" {
  set_time_limit(5m)
  player = start_on_map()
  for (name, across, rise) in [
    ("Yaros", 0.27, 0.09),
    ("Itheth", -0.22, 0.37),
    ("Wendis", 0.49, 0.58),
    ("Kestune", 0.41, -0.78),
    ("Fennia", -0.86, -0.13),
  ] {
    (spot, given) = (player.lens.spot(player.center(player.find(name))), player.pixel(across, rise))
    expect (spot.x - given.x).abs() < 2.5 and (spot.y - given.y).abs() < 1.5
    expect player.sees_word(given)
  }

  for fragment in 0..8 { expect player.sees_name(fragment) }
  for step in 0..8 {
    expect not player.sees_word(player.pixel(0.2, 0.9 + 0.01 * F64(step)))
  }
}

test "the map shows the name of a continent that lies under another" {
  set_time_limit(120s)
  var player = start_on_map()
  player.sharpen()
  (fennia, itheth) = (player.find("Fennia"), player.find("Itheth"))
  player.carry(fennia, Rotation.about(right, -0.12).apply(player.center(itheth)))
  wait(400ms)
  covered = player.poses[fennia].inverse().apply(player.center(itheth))
  expect encloses(player.planet.fragments[fennia].worn_coast(), covered)
  expect player.sees_name(itheth) and player.sees_name(fennia)
}

// The brightness of each pixel along a line through a fragment's name.
fn across_name(player: Player, fragment: Size) -> List<Int> {
  name = player.name_box(fragment)
  List.filled_by(
    53,
    i => brightness(player.tab.color_at(globe(), name.x() + F64(i - 26) / 2.0, name.y() + 1.0)),
  )
}

// How many times a walk goes from a halo down into a letter that's plainly darker.
fn strokes(walk: [Int]) -> Int {
  var count = 0, lightest = 0
  for seen in walk {
    lightest = max(lightest, seen)
    if seen < lightest - 150 {
      count += 1
      lightest = 0
    }
  }

  count
}

test "while land is held, every name fades and can still be read, and then it's as it was" {
  set_time_limit(5m)
  player = if each(false, true) { start_on_map() } else { start() }
  player.sharpen()
  player.tap(player.find("Yaros"))
  wait(400ms)
  in_view = player.fragments().filter(i => player.depth(i) > 0.5)
  expect in_view.size == if player.lens.projection == :map { 8 } else { 3 }
  before = in_view.map(i => across_name(player, i))

  player.press_at(player.center(player.find("Yaros")))
  wait(400ms)
  for i, fragment in in_view {
    (full, faded) = (before[i], across_name(player, fragment))
    ink = full.find(darkest(full)) else panic("no pixels")
    expect faded[ink] > full[ink] + 50 and strokes(faded) >= 3
  }

  player.tab.pointer_up()
  wait(400ms)
  expect in_view.map(i => across_name(player, i)) == before
}

test "Caldium's Basalt belt shows through its name on the map, while Yaros is held" {
  set_time_limit(120s)
  player = start_on_map()
  player.sharpen()
  player.tap(player.find("Yaros"))
  wait(400ms)
  caldium = player.find("Caldium")
  belt = clue_of(player.planet, :basalt)
  lens = player.lens.carrying(player.poses[caldium])
  name = player.name_box(caldium)
  under_name = List
    .filled_by(120, i => lens.place_at(name.x() + F64(i % 40 - 20), name.y() + F64(i / 40) * 2.0))
    .filter(place => encloses(belt.outline, place))
    .filter(place => belt.marks.all(mark => {
      // The belt's symbols are pale too, and the map doesn't bend them.
      (spot, symbol) = (lens.spot(place), lens.spot(mark.at))
      (spot.x - symbol.x).hypot(spot.y - symbol.y) > mark.size * lens.radius * 1.1
    }))
    .map(place => player.poses[caldium].apply(place))

  // Wherever the halo hid the belt, the color has to become more the belt's than the halo's.
  hidden = under_name.filter(place => brightness(player.color_at(place)) > 550)
  expect hidden.size > 10
  player.press_at(player.center(player.find("Yaros")))
  wait(400ms)
  for place in hidden {
    color = player.color_at(place)
    expect distance(color, rgb(Evidence.basalt.color)) < distance(color, rgb("#f6f0d6"))
  }
}
