import ../sphere/rotation { Rotation }
import ../sphere/samples { place }
import ../sphere/vector { right, up }
import ./seam { Seam }

// Three fragments lay in a row, so the first and the last never touched.
fn row() -> List<Seam> {
  [
    Seam { first: 0, second: 1, middle: place(0, -15) },
    Seam { first: 1, second: 2, middle: place(0, 15) },
  ]
}

fn scattered() -> Board {
  Board([Rotation.about(up, -1.0), Rotation.identity(), Rotation.about(up, 1.0)])
}

test "neighbors lock when they're close, and then move as one" {
  var board = scattered()
  expect not board.lock(0, row())
  board.place(0, Rotation.about(up, -0.05))
  expect board.lock(0, row())
  expect board.groups() == [[0, 1], [2]]
  expect board.pose(0) == Rotation.identity()

  board.place(1, Rotation.about(right, 1.5))
  expect board.pose(0) == Rotation.about(right, 1.5)
  expect board.pose(2) == Rotation.about(up, 1.0)
}

test "fragments that never touched are only joined by the one between them" {
  var board = scattered()
  board.place(0, board.pose(2))
  expect not board.lock(0, row())

  board.place(1, board.pose(2))
  expect board.lock(1, row()) and not board.is_whole()
  expect board.lock(1, row()) and board.is_whole()
  expect not board.lock(1, row())
}
