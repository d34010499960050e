import ../planet/planet { Planet, Recipe }

test "following the hints solves any planet, whatever is selected" (recipe: Recipe, choice: u8?) {
  var game = Game(Planet(recipe))
  selected = choice.map(number => Size(Int(number) % game.board.size()))
  while find(game, selected) is some(hint) {
    expect game.board.are_joined(hint.fragment, selected else hint.fragment)
    game.place(hint.fragment, game.board.pose(hint.neighbor))
    expect game.settle(hint.fragment).has(hint.neighbor)
  }

  expect game.board.is_whole()
}

test "no hint rests on a sliver, even one that lies across the middle of a seam" {
  game = Game(Planet(Recipe { number: 10, level: :shattered }))
  basalt = game.planet.clues.first_where(clue => clue.evidence == :basalt) else panic("no belt")
  seam = game.planet.seams.first_where(seam => seam.first == 0 and seam.second == 9)
    else panic("they never touched")
  expect basalt.found_on.has(0) and basalt.found_on.has(9) and encloses(basalt.outline, seam.middle)
  expect between(game, 0, 9)?.evidence != :basalt and between(game, 9, 0)?.evidence != :basalt
}
