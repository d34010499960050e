import ../sphere/samples { Turn }

const recipe = Recipe { number: 3, level: :gentle }

type Fragment = Int where 0 <= it < 5

type Move =
  | drop(Fragment, Turn)
  | join(Fragment, Fragment)
  | hold_over(Fragment, Fragment)
  | pin(Fragment)

test "a game comes back as it was left" (moves: List<Move>) {
  var game = Game(Planet(recipe))
  for move in moves {
    match move {
      :pin(fragment) => game.set_pinned(fragment, not game.is_pinned(fragment))
      :drop(fragment, _) | :hold_over(fragment, _) | :join(fragment, _)
        if game.is_pinned(fragment) => {}
      :drop(fragment, turn) => game.place(fragment, turn.rotation())
      :hold_over(fragment, other) => game.place(fragment, game.board.pose(other))
      :join(fragment, other) => {
        game.place(fragment, game.board.pose(other))
        _ = game.settle(fragment)
      }
    }
  }

  shown = hint.find(game, none)
  saved = json.decode<Progress>(json.encode(Progress.of_game(game, 0, shown)))
  resumed = saved.resume()
  expect saved.open_hint(resumed) == shown
  expect resumed.board.groups().sorted() == game.board.groups().sorted()
  expect resumed.shores == game.shores
  for i in 0..5 {
    expect resumed.board.pose(i).angle_to(game.board.pose(i)) < 1e-9
    expect resumed.is_pinned(i) == game.is_pinned(i)
  }
}

test "a damaged save still gives a game" (fragments: List<Placed>) {
  expect Progress { recipe, fragments }.resume().board.size() == 5
}

test "a save can't join fragments that lie apart" {
  var saved = Progress.of_game(Game(Planet(recipe)), 0, none)
  for edit fragment in saved.fragments { fragment.group = 0 }

  expect saved.resume().joins_made() == 0
}

test "a damaged save can't hint at a join that isn't one" (hinted: Hinted) {
  saved = Progress { recipe, hinted }
  var game = saved.resume()
  if saved.open_hint(game) is some(shown) {
    game.place(shown.fragment, game.board.pose(shown.neighbor))
    expect game.settle(shown.fragment).has(shown.neighbor)
  }
}

test "a save that has no field for a hint can be read" {
  text = `{"recipe":{"number":3,"level":"gentle"},"fragments":[],"hints_taken":2}`
  expect json.decode<Progress>(text) == Progress { recipe, hints_taken: 2 }
}

test "a save from before there were pins has none" {
  placed = List.filled_by(5, i => `{"pose":{"w":1,"x":0,"y":0,"z":0},"group":` + "{i / 4}}")
  text = `{"recipe":{"number":3,"level":"gentle"},"fragments":[` + placed.join(",") + "]}"
  game = json.decode<Progress>(text).resume()
  expect game.joins_made() == 3
  for i in 0..5 {
    expect game.board.pose(i) == Rotation.identity() and not game.is_pinned(i)
  }
}
