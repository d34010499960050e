// Holds the game that's being played.
import storage
import ../planet/planet { Recipe }
import ../rules/hint { Hint }
import ../rules/progress { Progress }
import ../sphere/rotation { Rotation }
import ../wording { listed }
import ./sound

// Every tab plays the same game.
live saved = storage.slot(
  "progress",
  Progress { recipe: Recipe { number: 1, level: :classic } },
  on.outside_change: note_other_save(),
)

// Whether another tab has saved something that this one has yet to take up.
pub var is_behind = false

pub var game = @saved.value.resume()
pub var selected: Size? = @saved.value.open_hint(@game)?.fragment

pub live is_selection_pinned = @selected is some(fragment) and @game.is_pinned(fragment)

// The land that the keys and the knobs may move.
pub live movable: Size? = if @is_selection_pinned { none } else { @selected }

// What came of the last move, if it's worth saying.
pub var news: Text? = none

// A hint stays until its join is made, or the player asks for another.
pub var open_hint: Hint? = @saved.value.open_hint(@game)
pub var hints_taken = @saved.value.hints_taken

pub fn names(fragments: [Size]) -> Text {
  listed(fragments.map(i => @game.planet.fragments[i].name))
}

pub fn new_game(recipe: Recipe) {
  @game = Progress { recipe }.resume()
  @open_hint = none
  @hints_taken = 0
  select(none)
  replace_save()
}

// A save that has been erased or damaged is no reason to give up the game.
fn note_other_save() { @is_behind = @saved.found is not none }

// Takes up the game that another tab has saved. Inventing a planet is slow, so this reuses its own.
pub fn catch_up() {
  newest = @saved.value
  @game = if newest.recipe == @game.planet.recipe {
    newest.resume_on(@game.planet)
  } else {
    newest.resume()
  }

  @open_hint = newest.open_hint(@game)
  @hints_taken = newest.hints_taken
  @is_behind = false
  select(@open_hint?.fragment)
}

pub fn select(fragment: Size?) {
  @selected = fragment
  @news = none
}

pub fn place(fragment: Size, pose: Rotation) { @game.place(fragment, pose) }
pub fn shift(fragment: Size, by: Rotation) { place(fragment, @game.board.pose(fragment).then(by)) }

// Turns the fragment's group counterclockwise about its own middle.
pub fn spin(fragment: Size, angle: F64) {
  shift(fragment, Rotation.about(@game.middle_of_group(fragment), angle))
}

pub fn toggle_pin(fragment: Size) {
  @game.set_pinned(fragment, not @game.is_pinned(fragment))
  @news = none
  save()
}

// Ends a move.
pub fn settle(fragment: Size) {
  gained = @game.settle(fragment)
  if not gained.is_empty() { announce_join(fragment, gained) }
  if @open_hint is some(shown) and @game.board.are_joined(shown.fragment, shown.neighbor) {
    @open_hint = none
  }

  save()
}

fn announce_join(fragment: Size, gained: [Size]) {
  sound.join(@game.joins_made(), @game.board.is_whole())
  if @game.board.is_whole() {
    @selected = none
    @news = "The landmass is whole!"
  } else {
    @news = "{names([fragment])} is now locked to {names(gained)}."
  }
}

pub fn take_hint() -> Hint? {
  found = try hint.find(@game, @selected)
  if @open_hint != found { @hints_taken = @hints_taken.saturating_add(1) }
  @open_hint = found
  select(found.fragment)
  save()
  found
}

// A tab that was frozen may have missed a save. Its one move then gives way to the newer game.
fn save() {
  @saved.read_again()
  if not @is_behind { replace_save() }
}

fn replace_save() {
  @saved.set(Progress.of_game(@game, @hints_taken, @open_hint))
}
