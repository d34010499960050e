// Holds the puzzle that's being played.
import ../planet/planet { Planet, Recipe }

pub var world = Planet(Recipe { number: 1, level: :classic })
