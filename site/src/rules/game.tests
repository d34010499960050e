import random
import ../planet/lookup { seam_between }
import ../planet/planet { Recipe }
import ../sphere/samples { Turn }
import ../sphere/vector { right }
import ./layout { Landmass, at }

fn sample() -> Game { Game(Planet(Recipe { number: 1, level: :classic })) }

test "any planet can be assembled anywhere, in any order" (recipe: Recipe, site: Turn, order: u8) {
  var game = Game(Planet(recipe)), rng = random.new(order)
  var fragments = List.filled_by(game.board.size(), i => i)
  rng.shuffle(edit fragments)
  for fragment in fragments {
    game.place(fragment, site.rotation())
    _ = game.settle(fragment)
  }

  expect game.board.is_whole() and game.joins_made() == recipe.level.fragment_count - 1
}

// The fragments of the sample planet.
const wendis: Size = 0
const umbica: Size = 1
const yaros: Size = 2
const itheth: Size = 3
const fennia: Size = 4
const soland: Size = 5
const kestune: Size = 6
const caldium: Size = 7

// The ancient place, turned about the middle of the seam between Wendis and a neighbor.
fn turned(game: Game, neighbor: Size, angle: F64) -> Rotation {
  seam = seam_between(game.planet, wendis, neighbor)
  Rotation.about(seam.middle, angle)
}

test "a drop joins both of the neighbors that it fits, even if they don't fit each other" {
  var game = sample()
  game.place(yaros, turned(game, yaros, 0.17))
  game.place(caldium, turned(game, caldium, -0.17))
  game.place(wendis, Rotation.identity())
  expect game.settle(wendis) == [yaros, caldium]
}

test "when a drop closes two seams, one neighbor stays still and the other turns to meet it" {
  var game = sample()
  game.place(caldium, Rotation.identity())
  game.place(yaros, turned(game, caldium, 0.2))
  game.place(wendis, game.board.pose(yaros))
  var expected = game.board.all_poses()
  expected[caldium] = game.board.pose(yaros)

  expect game.settle(wendis) == [yaros, caldium]
  expect game.board.all_poses() == expected
}

// Sets out some landmasses, with the other land loose and far away, and drops one more.
fn expect_drop(dropped: Landmass, among: [Landmass], leaves: [Landmass]) {
  var game = sample()
  for fragment in 0..8 {
    game.place(fragment, Rotation.about(right, 1.0 + 0.5 * F64(fragment)))
  }

  for landmass in among + [dropped] {
    members = landmass.members
    for member in members { game.place(member, landmass.pose) }
    inner = game.planet.seams.filter(seam => members.has(seam.first) and members.has(seam.second))
    game.lock_along(members[0], inner)
    expect game.board.group_with(members[0]) == members
    game.set_pinned(members[0], landmass.is_pinned)
  }

  _ = game.settle(dropped.members[0])
  for landmass in leaves {
    expect game.board.group_with(landmass.members[0]) == landmass.members
    expect game.board.pose(landmass.members[0]) == landmass.pose
    expect landmass.members.all(member => game.is_pinned(member) == landmass.is_pinned)
  }
}

test "six continents stay still, and a loose one comes to meet them" {
  expect_drop(
    at(4, [itheth]),
    [at(0, [wendis, umbica, yaros, fennia, kestune, caldium]), at(8, [soland])],
    [at(0, [wendis, umbica, yaros, itheth, fennia, soland, kestune, caldium])],
  )
}

test "a landmass that's gained later takes over if it's larger, and not if it's smaller" {
  expect_drop(
    at(4, [caldium]),
    [at(0, [wendis, yaros, kestune]), at(-4, [itheth])],
    [at(0, [wendis, yaros, itheth, kestune, caldium])],
  )
  expect_drop(
    at(4, [caldium]),
    [at(0, [wendis]), at(-4, [itheth, soland])],
    [at(-4, [wendis, itheth, soland, caldium])],
  )
}

test "a tie goes to the landmass that the notebook listed first" {
  expect_drop(
    at(4, [caldium]),
    [at(0, [wendis]), at(8, [itheth])],
    [at(0, [wendis, itheth, caldium])],
  )

  // The notebook goes by a landmass's first continent, and not by the one that's touched.
  expect_drop(
    at(4, [soland]),
    [at(0, [wendis, fennia]), at(8, [umbica, kestune])],
    [at(0, [wendis, umbica, fennia, soland, kestune])],
  )
}

test "the group is judged again only where it rests" {
  expect_drop(
    at(4, [caldium]),
    [at(0, [wendis, yaros]), at(8, [itheth]), at(12, [kestune])],
    [at(0, [wendis, yaros, itheth, caldium]), at(12, [kestune])],
  )
}

test "the dropped land shifts to meet a lone neighbor, however large it is" {
  expect_drop(
    at(4, [wendis, yaros, kestune]),
    [at(0, [caldium])],
    [at(0, [wendis, yaros, kestune, caldium])],
  )
}

test "sizes are those from before the drop, so two that were gained first don't add up" {
  expect_drop(
    at(4, [caldium]),
    [at(0, [wendis]), at(8, [itheth]), at(-4, [yaros, kestune])],
    [at(-4, [wendis, yaros, itheth, kestune, caldium])],
  )
}

test "land that's dropped on pinned land shifts to meet it, and is then pinned" {
  expect_drop(
    at(4, [wendis, caldium]),
    [at(0, [itheth]).pinned()],
    [at(0, [wendis, itheth, caldium]).pinned()],
  )
  expect_drop(
    at(4, [caldium]),
    [at(0, [wendis, yaros]).pinned(), at(8, [itheth]), at(12, [kestune])],
    [at(0, [wendis, yaros, itheth, caldium]).pinned(), at(12, [kestune])],
  )
}

test "the largest landmass that a drop gains stays still, even if another is pinned" {
  for largest in [at(0, [wendis, yaros]), at(0, [wendis, yaros]).pinned(), at(0, [wendis])] {
    expect_drop(
      at(4, [caldium]),
      [largest, at(8, [itheth]).pinned()],
      [at(0, largest.members + [itheth, caldium]).pinned()],
    )
  }
}

test "the pins go once the landmass is whole" {
  expect_drop(
    at(4, [itheth]),
    [at(0, [wendis, umbica, yaros, fennia, kestune, caldium]).pinned(), at(0, [soland]).pinned()],
    [at(0, [wendis, umbica, yaros, itheth, fennia, soland, kestune, caldium])],
  )
}

test "a landmass that was made from two pinned ones is freed all at once, and alone" {
  var game = sample()
  for fragment in [wendis, caldium, itheth] { game.place(fragment, Rotation.identity()) }
  for fragment in [wendis, itheth, umbica] { game.set_pinned(fragment, true) }
  expect game.settle(caldium) == [wendis, itheth] and game.is_pinned(caldium)

  game.set_pinned(caldium, false)
  for fragment in 0..8 { expect game.is_pinned(fragment) == (fragment == umbica) }
}

test "a locked seam gets its lost land back" {
  var game = sample()
  seam = game.planet.seams[0]
  pose = game.board.pose(seam.second)
  facing = game.planet.fragments[seam.second].coast.filter(point => point.neighbor == seam.first)
  point = facing[facing.size / 2]
  strait = pose.apply(point.worn.toward(point.ancient, 0.5))

  game.place(seam.first, pose)
  expect game.would_lock(seam.first) and game.fragment_at(strait, none) is none
  expect game.settle(seam.first) == [seam.second]
  expect game.fragment_at(strait, none) == seam.second
}

test "a fragment can still be picked up when a larger group is put over it" {
  var game = sample()
  seam = game.planet.seams[0]
  game.place(seam.first, game.board.pose(seam.second))
  _ = game.settle(seam.first)

  loose = if seam.second == 7 { 6 } else { 7 }
  at = game.planet.centers_at(1.0)[loose]
  game.place(seam.first, Rotation.between(game.planet.fragments[seam.first].center, at))
  expect game.fragment_at(at, seam.first) == loose
}

test "going from group to group visits each once, and comes round again" {
  var game = sample()
  game.place(5, game.board.pose(1))
  expect game.settle(5) == [1]
  var at: Size? = none, visited = List<Size>()
  for _ in 0..8 {
    visited.push(game.group_after(at))
    at = visited.last()
  }

  expect visited == [0, 1, 2, 3, 4, 6, 7, 0]
}

// No claim says what a join does to an outline.
test "a join only puts back lost land, and only along its own seam" (recipe: Recipe, choice: u8) {
  var game = Game(Planet(recipe))
  seam = game.planet.seams[Int(choice) % game.planet.seams.size]
  game.place(seam.first, game.board.pose(seam.second))
  _ = game.settle(seam.first)
  for own, fragment in game.planet.fragments {
    closed = fragment.coast.filter(
      point => point.neighbor is some(other) and game.board.are_joined(own, other)
    )
    expect game.shores[own].size == fragment.coast.size
    for i, point in fragment.coast {
      shore = game.shores[own][i]
      (gained, missing) = (shore.angle_to(point.worn), shore.angle_to(point.ancient))
      expect (gained + missing).is_near(point.worn.angle_to(point.ancient), 1e-9)
      if closed.has(point) { expect missing < 1e-9 }
      if closed.all(mended => mended.ancient.angle_to(point.ancient) > 0.3) { expect gained < 1e-9 }
    }
  }
}
