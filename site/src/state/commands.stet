// What the keys and the buttons do.
import widgets/shortcuts { Command }
import ../planet/planet { Recipe }
import ../sphere/rotation { Rotation }
import ../sphere/vector { Vector }
import ./easing
import ./finale
import ./hand
import ./puzzle
import ./viewpoint

// Both steps are well within what a join forgives, so the keys can't jump past a fit.
const slide_step = 0.05
const spin_step = 0.13
const roll_step = 0.35

pub type Action =
  | next
  | left
  | right
  | up
  | down
  | spin_left
  | spin_right
  | pin
  | zoom_in
  | zoom_out
  | let_go
  | hint
  | switch_view

pub const all: List<Command<Action>> = [
  Command { id: :next, label: "Select the next landmass", keys: "n" },
  Command { id: :left, label: "Slide it left, or roll the planet", keys: "left" },
  Command { id: :right, label: "Slide or roll right", keys: "right" },
  Command { id: :up, label: "Slide or roll up", keys: "up" },
  Command { id: :down, label: "Slide or roll down", keys: "down" },
  Command { id: :spin_left, label: "Spin it counterclockwise", keys: "q" },
  Command { id: :spin_right, label: "Spin it clockwise", keys: "e" },
  Command { id: :pin, label: "Pin it, or free it", keys: "p" },
  Command { id: :let_go, label: "Let go of it", keys: "escape" },
  Command { id: :hint, label: "Take a hint", keys: "h" },
  Command { id: :switch_view, label: "Switch between the globe and the map", keys: "m" },
  Command { id: :zoom_in, label: "Zoom in", keys: "plus" },
  Command { id: :zoom_out, label: "Zoom out", keys: "-" },
]

// Many keyboards type + with Shift, which counts as another shortcut. The help needn't list it.
pub const heard: List<Command<Action>> =
  all + [Command { id: Action.zoom_in, label: "Zoom in", keys: "shift+plus" }]

pub fn run(chosen: Action) {
  match chosen {
    :next => visit(puzzle.game.group_after(puzzle.selected))
    :left => push(-1.0, 0.0)
    :right => push(1.0, 0.0)
    :up => push(0.0, -1.0)
    :down => push(0.0, 1.0)
    :spin_left => spin(spin_step)
    :spin_right => spin(-spin_step)
    :pin => toggle_pin()
    :zoom_in => viewpoint.zoom_by(1.25)
    :zoom_out => viewpoint.zoom_by(0.8)
    :hint => show_hint()
    :switch_view => switch_view()
    :let_go => {
      hand.cancel()
      puzzle.select(none)
    }
  }
}

pub fn new_game(recipe: Recipe) {
  hand.cancel()
  finale.stop()
  puzzle.new_game(recipe)
  easing.catch_up()
  viewpoint.reset()
}

task follow_other_tabs {
  run while puzzle.is_behind

  recipe = puzzle.game.planet.recipe
  hand.cancel()
  finale.stop()
  puzzle.catch_up()
  easing.catch_up()
  if puzzle.game.planet.recipe != recipe { viewpoint.reset() }
}

// Selects a fragment's group, and rolls the planet round to it.
pub fn visit(fragment: Size) {
  if puzzle.game.board.is_whole() { return }
  hand.cancel()
  puzzle.select(fragment)
  viewpoint.look_at(puzzle.game.middle_of_group(fragment))
}

fn switch_view() {
  // It ends no move, so it joins nothing, and all that it writes is the choice of view.
  claim puzzle.settle never called and puzzle.shift never called and puzzle.select never called
  claim never uses Storage.set except [viewpoint.switch]

  hand.cancel()
  viewpoint.switch()
  finale.follow_switch()
}

fn toggle_pin() {
  fragment = puzzle.selected else return
  hand.cancel()
  puzzle.toggle_pin(fragment)
}

fn show_hint() {
  hand.cancel()
  (from, to) = (puzzle.take_hint() else return).journey(puzzle.game)
  viewpoint.look_along(from, to)
}

fn push(across: F64, down: F64) {
  if hand.held is not none { return }
  axis = Vector { x: down, y: across }
  match puzzle.movable {
    some(fragment) => slide(fragment, across, down)
    none =>
      viewpoint.set_course(:gliding(viewpoint.camera.turn.then(Rotation.about(axis, roll_step))))
  }
}

fn slide(fragment: Size, across: F64, down: F64) {
  middle = puzzle.game.middle_of_group(fragment)
  puzzle.shift(fragment, viewpoint.camera.slide(middle, across, down, slide_step))
  viewpoint.follow_slide(middle, puzzle.game.middle_of_group(fragment), down)
  puzzle.settle(fragment)
}

fn spin(angle: F64) {
  if hand.held is not none { return hand.swing(angle) }
  fragment = puzzle.movable else return
  puzzle.spin(fragment, angle)
  puzzle.settle(fragment)
}
