import random { Rng }
import ../planet/plane { uniform }
import ../planet/planet { Planet, Recipe }
import ../sphere/rotation { Rotation }
import ../sphere/samples { Turn, place }
import ../sphere/vector { right, up }
import ./seam { Seam }

// Three fragments lay in a row, so the first and the last never touched.
fn row() -> List<Seam> {
  [
    Seam { first: 0, second: 1, middle: place(0, -15) },
    Seam { first: 1, second: 2, middle: place(0, 15) },
  ]
}

fn scattered() -> Board {
  Board([Rotation.about(up, -1.0), Rotation.identity(), Rotation.about(up, 1.0)])
}

test "neighbors lock when they're close, and then move as one" {
  var board = scattered()
  expect not board.lock(0, row(), copy board)
  board.place(0, Rotation.about(up, -0.05))
  expect board.lock(0, row(), copy board)
  expect board.groups() == [[0, 1], [2]]
  expect board.pose(0) == Rotation.identity()

  board.place(1, Rotation.about(right, 1.5))
  expect board.pose(0) == Rotation.about(right, 1.5)
  expect board.pose(2) == Rotation.about(up, 1.0)
}

test "fragments that never touched are only joined by the one between them" {
  var board = scattered()
  board.place(0, board.pose(2))
  expect not board.lock(0, row(), copy board)

  board.place(1, board.pose(2))
  expect board.lock(1, row(), copy board) and board.is_whole()
  expect not board.lock(1, row(), copy board)
}

test "a drop goes on to join what fits the land that it has joined" {
  var board = Board([-0.09, 0.0, 0.09].map(angle => Rotation.about(up, angle)))
  expect board.drop(0, row()) and board.is_whole()
  expect board.pose(0) == Rotation.about(up, 0.0)
}

test "land that's gained later takes over if it wins the tie" {
  var board = Board([-0.09, 0.0, 0.09].map(angle => Rotation.about(up, angle)))
  expect board.drop(2, row()) and board.is_whole()
  expect board.pose(2) == Rotation.about(up, -0.09)
}

test "a drop leaves alone two fragments that only fit each other" {
  var board = scattered()
  board.place(1, board.pose(2))
  before = copy board
  expect not board.drop(0, row()) and board == before
}

// The fragments that a drop leaves in one group, and their pose, worked out plainly from README.md.
fn model_drop(board: Board, held: Size, seams: [Seam]) -> (Set<Size>, Rotation) {
  notebook = board.groups().sorted()
  var joined = Set.of(board.group_with(held)), pose = board.pose(held)
  loop {
    var neighbors = List<Size>()
    for seam in seams {
      for (ours, theirs) in [(seam.first, seam.second), (seam.second, seam.first)] {
        if joined.has(ours) and not joined.has(theirs) and seam.fits(pose, board.pose(theirs)) {
          neighbors.push(theirs)
        }
      }
    }

    if neighbors.is_empty() { return (joined, pose) }
    for member in neighbors.flat_map(neighbor => board.group_with(neighbor)) { joined.add(member) }

    var largest = 0
    for landmass in notebook {
      if joined.has(landmass[0]) and not landmass.has(held) and landmass.size > largest {
        largest = landmass.size
        pose = board.pose(landmass[0])
      }
    }
  }
}

// Two of these poses fit about as often as not.
fn roughly(edit rng: Rng, site: Rotation) -> Rotation {
  axis = place(rng.below(181) - 90, rng.below(360))
  Rotation.about(axis, uniform(edit rng, 0.0, 0.18)).then(site)
}

test "drops into a crowd agree with a plain model" (recipe: Recipe, site: Turn, seed: u32) {
  seams = Planet(recipe).seams
  var rng = random.new(seed)
  var board =
    Board(List.filled_by(recipe.level.fragment_count, _ => roughly(edit rng, site.rotation())))
  for _ in 0..12 {
    held = Size(rng.below(board.size()))
    board.place(held, roughly(edit rng, site.rotation()))
    before = copy board
    (joined, pose) = model_drop(before, held, seams)
    expect board.drop(held, seams) == (joined.size > before.group_with(held).size)

    joins = before.groups().size - board.groups().size
    for fragment in 0..board.size() {
      expect board.are_joined(held, fragment) == joined.has(fragment)
      expect board.pose(fragment) == if joined.has(fragment) { pose } else { before.pose(fragment) }
      expect joined.has(fragment) or board.group_with(fragment) == before.group_with(fragment)

      // Whatever the model says, no land leaps.
      expect board.pose(fragment).angle_to(before.pose(fragment)).to_degrees()
        < 15.0 * F64(joins) + 1e-6
    }
  }
}
