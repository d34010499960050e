// The field notebook, which lists the landmasses and the evidence that's still to be matched.
import icons { Icon }
import ../planet/evidence { Evidence }
import ../rules/film
import ../state/commands
import ../state/puzzle
import ../state/sound
import ./dialogs { Help, NewPlanet }

pub view Notebook() {
  game = puzzle.game
  recipe = game.planet.recipe

  <aside class="notebook light" aria-label="Field notebook">
    <header>
      <h2>"Planet {recipe.number} " <small>{recipe.level.title}</small></h2>
      <p class="tally">"{game.joins_made()} of {game.joins_needed()} joins"</p>
      <progress
        aria-label="Joins made"
        value={game.joins_made()}
        max={game.joins_needed()}
      ></progress>
    </header>
    <div class="pages">
      if game.board.is_whole() { <Verdict/> } else { <Landmasses/> }
      <Legend/>
    </div>
    <Tools/>
  </aside>
}

view Tools() {
  var is_choosing = false
  var is_reading_help = false
  live sound_label = if sound.is_on { "Turn sound off" } else { "Turn sound on" }
  live is_done = puzzle.game.board.is_whole()

  <footer>
    <button disabled={@is_done} on.click={commands.run(:hint)}>
      <Icon name={icons.lightbulb}/>"Hint"
    </button>
    <button class.primary={@is_done} on.click={@is_choosing = true}>
      <Icon name={icons.globe}/>"New planet"
    </button>
    <button
      class="icon ghost end"
      aria-label={@sound_label}
      data-tip={@sound_label}
      on.click={sound.toggle()}
    >
      <Icon name={if sound.is_on { icons.volume_2 } else { icons.volume_x }}/>
    </button>
    <button
      class="icon ghost"
      aria-label="How to play"
      data-tip="How to play"
      on.click={@is_reading_help = true}
    >
      <Icon name={icons.circle_question_mark}/>
    </button>
  </footer>
  if @is_choosing { <NewPlanet on.close={@is_choosing = false}/> }
  if @is_reading_help { <Help on.close={@is_reading_help = false}/> }
}

view Verdict() {
  world = puzzle.game.planet

  <h3>"You have rebuilt"</h3>
  <p class="landmass-name">{world.landmass_name}</p>
  <p class="verdict">
    "It broke into {world.fragments.size} continents, {film.million_years} million years ago."
  </p>
  <p class="verdict">
    if puzzle.hints_taken == 0 {
      "You needed no hints."
    } else {
      "You took {Int(puzzle.hints_taken).with_noun("hint", "hints")}."
    }
  </p>
}

view Landmasses() {
  live groups = puzzle.game.board.groups().sorted()

  <h3>"Landmasses"</h3>
  <ul class="landmasses" tabindex="-1">
    for group in @groups key group[0] {
      <li>
        <button
          class="plain"
          aria-pressed={group.any(member => member == puzzle.selected)}
          on.click={commands.visit(group[0])}
        >
          <span>
            {puzzle.names(group)}
            if puzzle.game.is_pinned(group[0]) {
              <Icon name={icons.pin} class="pin" role="img" aria-label="Pinned"/>
            }
          </span>
          for kind in puzzle.game.unmatched_on(group) key kind.name { <Specimen of={kind}/> }
        </button>
      </li>
    }
  </ul>
}

view Legend() {
  <h3>"Evidence"</h3>
  <ul class="legend">
    for clue in puzzle.game.planet.clues key clue.evidence.name {
      is_matched = puzzle.game.is_matched(clue)
      <li class.matched={is_matched}>
        <span aria-hidden="true"><Specimen of={clue.evidence}/></span>
        <span class="title">{clue.evidence.title}</span>
        if is_matched {
          <Icon name={icons.check}/>
          <span class="sr-only">"matched"</span>
        }
      </li>
    }
  </ul>
}

view Specimen(of: Evidence) {
  <svg
    class="specimen"
    viewBox="-14 -14 28 28"
    role="img"
    aria-label={of.title}
    data-tip={of.title}
  >
    <circle r="14" fill={of.color}/>
    <path d={evidence.mark(of)} stroke={of.ink}/>
  </svg>
}
