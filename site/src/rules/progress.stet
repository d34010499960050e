// A game as it's kept between visits. The planet itself is invented again from its recipe.
import json { Json }
import ../planet/planet { Planet, Recipe }
import ../sphere/rotation { Rotation }
import ./game { Game }
import ./hint { Hint }

pub data Pose is Json { w: F64, x: F64, y: F64, z: F64 }
pub data Placed is Json { pose: Pose, group: Int, is_pinned: Bool = false }
pub data Hinted is Json { fragment: Size, neighbor: Size }

pub data Progress is Json {
  recipe: Recipe,
  fragments: List<Placed> = [],
  hinted: Hinted? = none,
  hints_taken: u16 = 0,
}

pub fn Progress.of_game(game: Game, hints_taken: u16, open_hint: Hint?) -> Progress {
  fragments = List.filled_by(game.board.size(), i => {
    pose = game.board.pose(i)
    Placed {
      pose: Pose { w: pose.w, x: pose.x, y: pose.y, z: pose.z },
      group: game.board.group_of[i],
      is_pinned: game.is_pinned(i),
    }
  })

  hinted = open_hint.map(shown => Hinted { fragment: shown.fragment, neighbor: shown.neighbor })
  Progress { recipe: game.planet.recipe, fragments, hinted, hints_taken }
}

// It's worked out again from the resumed game, so a damaged save can't give a false hint.
pub fn Progress.open_hint(self, game: Game) -> Hint? {
  Hinted { fragment, neighbor } = try @hinted
  hint.between(game, fragment, neighbor)
}

pub fn Progress.resume(self) -> Game { @resume_on(Planet(@recipe)) }

// The saved joins are made again by the usual rule, so a damaged save can't join what doesn't fit.
// One that can't be used at all gives the planet as it is today.
pub fn Progress.resume_on(self, take world: Planet) -> Game {
  require world.recipe == @recipe

  var game = Game(world)
  poses = @fragments.filter_map(
    saved => Rotation.from_parts(saved.pose.w, saved.pose.x, saved.pose.y, saved.pose.z)
  )
  if @fragments.size != game.board.size() or poses.size != @fragments.size { return game }
  for fragment, pose in poses { game.place(fragment, pose) }

  closed =
    game.planet.seams.filter(seam => @fragments[seam.first].group == @fragments[seam.second].group)
  for fragment in 0..poses.size { game.lock_along(fragment, closed) }
  for fragment, saved in @fragments {
    if saved.is_pinned { game.set_pinned(fragment, true) }
  }

  game
}
