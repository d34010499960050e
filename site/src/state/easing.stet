// The land as it's drawn, which follows the game a moment behind, so that a join slides shut.
import ./finale
import ./hand
import ./puzzle

pub var poses = puzzle.game.board.all_poses()
pub var shores = puzzle.game.shores

pub fn catch_up() {
  @poses = puzzle.game.board.all_poses()
  @shores = puzzle.game.shores
}

pub fn advance(seconds: F64) {
  game = puzzle.game
  (true_poses, true_shores) = match finale.showing {
    some(reel) => (game.planet.poses_at(reel.time), game.planet.shores_at(reel.time))
    none => (game.board.all_poses(), game.shores)
  }

  for fragment, goal in true_poses {
    @poses[fragment] = if must_keep_up(fragment) {
      goal
    } else {
      @poses[fragment].eased_toward(goal, 16.0 * seconds)
    }
  }

  for fragment, goal in true_shores {
    shore = @shores[fragment]
    if shore == goal { continue }
    @shores[fragment] =
      List.filled_by(goal.size, i => shore[i].eased_toward(goal[i], 5.0 * seconds))
  }
}

fn must_keep_up(fragment: Size) -> Bool {
  finale.showing is not none
    or (hand.held is some(held) and puzzle.game.board.are_joined(held, fragment))
}
