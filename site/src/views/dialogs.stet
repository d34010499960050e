import widgets/dialog { Dialog }
import widgets/shortcuts
import ../planet/planet { Level, PlanetNumber, Recipe, planet_count }
import ../state/commands
import ../state/puzzle
import ../state/viewpoint

pub view NewPlanet(on.close) {
  var number: PlanetNumber? = 1 + Random.below(planet_count)
  var level = puzzle.game.planet.recipe.level

  fn begin() {
    commands.new_game(Recipe { number: @number else return, level: @level })
    on.close()
  }

  <Dialog class="paper light" aria-label="Choose a planet" on.close={on.close()}>
    <form on.submit={begin()}>
      <h2>"Choose a planet"</h2>
      <fieldset>
        <legend>"How badly did it break?"</legend>
        for choice in Level.all {
          <label>
            <input
              type="radio"
              name="level"
              checked={@level == choice}
              on.change={@level = choice}
            />
            "{choice.title}: {choice.fragment_count} continents"
          </label>
        }
      </fieldset>
      <label>
        "Planet number"
        <input id="planet-number" inputmode="numeric" value={edit @number}/>
        <small>"A friend who makes the same two choices gets the same puzzle."</small>
      </label>
      if 0 < puzzle.game.joins_made() < puzzle.game.joins_needed() {
        <p>"Your joins on this planet will be lost."</p>
      }
      <footer>
        <button type="button" on.click={on.close()}>"Cancel"</button>
        <button class="primary" disabled={@number is none}>"Begin"</button>
      </footer>
    </form>
  </Dialog>
}

pub view Help(on.close) {
  <Dialog class="paper light" aria-label="How to play" on.close={on.close()}>
    <div class="stack">
      <h2 tabindex="-1" autofocus>"How to play"</h2>
      <p>
        <strong>"Trust the rocks. "</strong>
        "The sea has worn every coast, so the outlines only roughly match. A fossil bed, a rock "
        "belt or a mountain range that runs off one continent carries on in its old neighbor."
      </p>
      <p>
        <strong>"Slide and spin. "</strong>
        "Drag a continent to slide it, and drag a knob on its ring to spin it. While you hold one, "
        "the wheel or a second finger spins it too. Drag the ocean to roll the globe."
      </p>
      <p>
        <strong>"Pin it down. "</strong>
        "The Pin button pins the selected land, or frees it. Dragging pinned land rolls the globe, "
        "and other land still locks to it."
      </p>
      <p>
        <strong>"See it all. "</strong>
        "The button beside the zoom buttons switches to a map of the whole planet. Land that runs "
        "off one side of the map carries on at the other."
      </p>
      <p>
        <strong>"Let go when it glows gold. "</strong>
        "True neighbors lock together and move as one. You can build anywhere, even on a pole."
      </p>
      <details><summary>"Keys"</summary><shortcuts.Sheet commands={commands.all}/></details>
      <button class="primary" on.click={on.close()}>
        "Back to the {viewpoint.projection.name}"
      </button>
    </div>
  </Dialog>
}
