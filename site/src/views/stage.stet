// The planet, and the words and controls that float over it.
import icons { Icon }
import extra/zoomable/buttons
import ../rules/hint { Hint }
import ../sphere/camera { least_zoom, most_zoom }
import ../state/commands
import ../state/finale
import ../state/hand
import ../state/puzzle
import ../state/viewpoint
import ./globe { Globe }
import ./timeline { Timeline }

pub view Stage() {
  live zoom = viewpoint.camera.zoom
  live switch_label = "Show the {viewpoint.projection.other().name}"

  <section class="stage dark">
    <Globe/>
    <h1>"Put the Continents Back"</h1>
    <div class="zoom">
      <button
        class="icon switch"
        aria-label={@switch_label}
        data-tip={@switch_label}
        data-tip-keys="M"
        on.click={commands.run(:switch_view)}
      >
        <Icon name={if viewpoint.projection == :globe { icons.map } else { icons.globe }}/>
      </button>
      <buttons.Buttons
        can_zoom_in={@zoom < most_zoom}
        can_zoom_out={@zoom > least_zoom}
        on.zoom={viewpoint.zoom_by(value.sqrt())}
      />
    </div>
    if finale.showing is some(reel) { <Timeline reel={reel}/> } else { <Coach/> }
  </section>
}

view Coach() {
  <footer class="controls">
    <button
      class="icon"
      aria-label="Spin counterclockwise"
      data-tip="Spin counterclockwise"
      data-tip-keys="Q"
      disabled={puzzle.movable is none}
      on.click={commands.run(:spin_left)}
    >
      <Icon name={icons.rotate_ccw}/>
    </button>
    <p class="coach" role="status">{advice()}</p>
    <button
      class="icon"
      aria-label="Spin clockwise"
      data-tip="Spin clockwise"
      data-tip-keys="E"
      disabled={puzzle.movable is none}
      on.click={commands.run(:spin_right)}
    >
      <Icon name={icons.rotate_cw}/>
    </button>
    <button
      class="icon"
      aria-label="Pin"
      aria-pressed={puzzle.is_selection_pinned}
      data-tip={if puzzle.is_selection_pinned { "Free it" } else { "Pin it in place" }}
      data-tip-keys="P"
      disabled={puzzle.selected is none}
      on.click={commands.run(:pin)}
    >
      <Icon name={icons.pin}/>
    </button>
  </footer>
}

fn advice() -> Text {
  if hand.would_lock { return "That fits. Let go to lock it." }
  if puzzle.selected is some(fragment) and puzzle.is_selection_pinned {
    name = puzzle.names([fragment])
    told = news_or_hint() else return "{name} is pinned. Press Pin or P to free it."
    return "{told} Press Pin or P to free {name}."
  }

  if news_or_hint() is some(told) { return told }
  if hand.held is not none {
    aim = if viewpoint.projection == :globe { "reach the far side" } else { "roll the map" }
    return "Line up the evidence across the water. Carry land to the edge to {aim}."
  }

  if puzzle.selected is not none {
    return "Drag it to slide it, or drag a knob on its ring to spin it."
  }

  "This was all one land. Drag matching rocks and fossils together. "
    + "Drag the sea to roll the {viewpoint.projection.name}."
}

fn news_or_hint() -> Text? {
  if puzzle.news is some(news) { return news }
  Hint { fragment, neighbor, evidence } = try puzzle.open_hint
  (ours, theirs) = (puzzle.names([fragment]), puzzle.names([neighbor]))
  "{ours} and {theirs} share the {evidence.title}. Fit {ours} into the gold outline."
}
