// The land as it's drawn, which follows the game a moment behind, so that a join slides shut.
import ./hand
import ./puzzle

pub var poses = puzzle.game.board.all_poses()
pub var shores = puzzle.game.shores

pub fn advance(seconds: F64) {
  for fragment, goal in puzzle.game.board.all_poses() {
    is_held = hand.held is some(held) and puzzle.game.board.are_joined(held, fragment)
    @poses[fragment] = if is_held {
      goal
    } else {
      @poses[fragment].eased_toward(goal, 16.0 * seconds)
    }
  }

  for fragment, goal in puzzle.game.shores {
    shore = @shores[fragment]
    if shore == goal { continue }
    @shores[fragment] =
      List.filled_by(goal.size, i => shore[i].eased_toward(goal[i], 5.0 * seconds))
  }
}
