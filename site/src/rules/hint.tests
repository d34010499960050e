import ../planet/lookup { clue_of, fragment_named, fragments_showing, seam_between }
import ../planet/planet { Planet, Recipe }

test "following the hints solves any planet, whatever is selected" (recipe: Recipe, choice: u8?) {
  var game = Game(Planet(recipe))
  selected = choice.map(number => Size(Int(number) % game.board.size()))
  while find(game, selected) is some(hint) {
    expect game.board.are_joined(hint.fragment, selected else hint.fragment)
    game.place(hint.fragment, game.board.pose(hint.neighbor))
    expect game.settle(hint.fragment).has(hint.neighbor)
  }

  expect game.board.is_whole()
}

test "no hint rests on a sliver, even one that lies across the middle of a seam" {
  game = Game(Planet(Recipe { number: 10, level: :shattered }))
  basalt = clue_of(game.planet, :basalt)
  seam = seam_between(game.planet, 0, 9)
  showing = fragments_showing(game.planet, basalt)
  expect showing.has(0) and showing.has(9) and encloses(basalt.outline, seam.middle)
  expect between(game, 0, 9)?.evidence != :basalt and between(game, 9, 0)?.evidence != :basalt
}

test "no hint names a range for a continent that has only a speck of it, and they still solve it" {
  var game = Game(Planet(Recipe { number: 4259, level: :shattered }))
  zephora = fragment_named(game.planet, "Zephora")
  for other in 0..12 {
    expect between(game, zephora, other)?.evidence != :ember
    expect between(game, other, zephora)?.evidence != :ember
  }

  while find(game, zephora) is some(hint) {
    game.place(hint.fragment, game.board.pose(hint.neighbor))
    expect game.settle(hint.fragment).has(hint.neighbor)
  }

  expect game.board.is_whole()
}

test "the hints solve any planet without moving pinned land, until all of it is pinned" (
  recipe: Recipe,
  pins: u16,
  choice: u8?,
) {
  var game = Game(Planet(recipe))
  fragments = List.filled_by(game.board.size(), i => Size(i))
  selected = choice.map(number => Size(Int(number) % game.board.size()))
  for i in fragments { game.set_pinned(i, (Int(pins) >> i) % 2 == 1) }
  while find(game, selected) is some(hint) {
    is_all_pinned = fragments.all(i => game.is_pinned(i))
    expect game.is_pinned(hint.fragment) == is_all_pinned
    candidates = fragments.filter(i => is_all_pinned or not game.is_pinned(i))
    if selected is some(chosen) and candidates.has(chosen) {
      expect game.board.are_joined(hint.fragment, chosen)
    } else {
      expect game.board.group_with(hint.fragment).size
        == candidates.map(i => game.board.group_with(i).size).min()
    }

    game.set_pinned(hint.fragment, false)
    game.place(hint.fragment, game.board.pose(hint.neighbor))
    expect game.settle(hint.fragment).has(hint.neighbor)
  }

  expect game.board.is_whole()
}
