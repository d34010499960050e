// Holds the game that's being played.
import ../planet/planet { Planet, Recipe }
import ../rules/game { Game }
import ../sphere/rotation { Rotation }
import ../wording { listed }

pub var game = Game(Planet(Recipe { number: 1, level: :classic }))
pub var selected: Size? = none

// What came of the last move, if it's worth saying.
pub var news: Text? = none

pub fn names(fragments: [Size]) -> Text {
  listed(fragments.map(i => @game.planet.fragments[i].name))
}

pub fn select(fragment: Size?) {
  @selected = fragment
  @news = none
}

pub fn place(fragment: Size, pose: Rotation) { @game.place(fragment, pose) }
pub fn shift(fragment: Size, by: Rotation) { place(fragment, @game.board.pose(fragment).then(by)) }

// Turns the fragment's group counterclockwise about its own middle.
pub fn spin(fragment: Size, angle: F64) {
  shift(fragment, Rotation.about(@game.middle_of_group(fragment), angle))
}

// Ends a move.
pub fn settle(fragment: Size) {
  gained = @game.settle(fragment)
  if not gained.is_empty() {
    @news = "{names([fragment])} is now locked to {names(gained)}."
  }

  if @game.board.is_whole() {
    @selected = none
    @news = "The landmass is whole!"
  }
}
