import ../planet/planet { Planet, Recipe }

test "following the hints solves any planet, whatever is selected" (recipe: Recipe, choice: u8?) {
  var game = Game(Planet(recipe))
  selected = choice.map(number => Size(Int(number) % game.board.size()))
  while find(game, selected) is some(hint) {
    expect game.board.are_joined(hint.fragment, selected else hint.fragment)
    game.place(hint.fragment, game.board.pose(hint.neighbor))
    expect game.settle(hint.fragment).has(hint.neighbor)
  }

  expect game.board.is_whole()
}
