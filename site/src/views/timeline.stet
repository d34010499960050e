// The controls of the film.
import icons { Icon }
import ../rules/film { Film, million_years }
import ../state/finale
import ../state/puzzle

pub view Timeline(reel: Film) {
  verb = if reel.is_playing { "Pause" } else if reel.time == 1.0 { "Play again" } else { "Play" }

  <footer class="controls">
    <button class="icon" aria-label={verb} on.click={finale.toggle()}>
      <Icon name={if reel.is_playing { icons.pause } else { icons.play }}/>
    </button>
    <div class="timeline">
      <strong class="date">{reel.date()}</strong>
      <span role="status">{caption(puzzle.game.planet.landmass_name, reel.time)}</span>
      <input
        type="range"
        aria-label="Time since the breakup"
        aria-valuetext={reel.date()}
        min="0"
        max={million_years}
        value={reel.million_years_gone()}
        on.input={finale.seek(value)}
        on.keydown={if event.key.starts_with("Arrow") { event.stop_propagation() }}
      />
    </div>
  </footer>
}

fn caption(landmass: Str, time: F64) -> Text {
  if time == 0.0 { return "This is {landmass}." }
  if time < 0.2 { return "Rifts tear {landmass} apart." }
  if time < 0.55 { return "New oceans open." }
  if time < 1.0 { return "The sea wears the coasts down." }
  "They lie where you found them."
}
