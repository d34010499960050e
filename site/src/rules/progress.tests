import ../sphere/samples { Turn }

const recipe = Recipe { number: 3, level: :gentle }

type Fragment = Int where 0 <= it < 5
type Move = drop(Fragment, Turn) | join(Fragment, Fragment) | hold_over(Fragment, Fragment)

test "a game comes back as it was left" (moves: List<Move>) {
  var game = Game(Planet(recipe))
  for move in moves {
    match move {
      :drop(fragment, turn) => game.place(fragment, turn.rotation())
      :hold_over(fragment, other) => game.place(fragment, game.board.pose(other))
      :join(fragment, other) => {
        game.place(fragment, game.board.pose(other))
        _ = game.settle(fragment)
      }
    }
  }

  resumed = json.decode<Progress>(json.encode(Progress.of_game(game, 0))).resume()
  expect resumed.board.groups().sorted() == game.board.groups().sorted()
  expect resumed.shores == game.shores
  for i in 0..5 {
    expect resumed.board.pose(i).angle_to(game.board.pose(i)) < 1e-9
  }
}

test "a damaged save still gives a game" (fragments: List<Placed>) {
  expect Progress { recipe, fragments }.resume().board.size() == 5
}

test "a save can't join fragments that lie apart" {
  var saved = Progress.of_game(Game(Planet(recipe)), 0)
  for edit fragment in saved.fragments { fragment.group = 0 }

  expect saved.resume().joins_made() == 0
}
