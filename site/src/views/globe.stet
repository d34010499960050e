// The canvas, and the loop that keeps it up to date.
import browser
import ../paint/paths { fitted_pen }
import ../paint/scene { Scene, paint }
import ../sphere/rect { Rect }
import ../sphere/room { Room }
import ../state/easing
import ../state/finale
import ../state/hand
import ../state/puzzle
import ../state/viewpoint

pub view Globe() {
  <canvas
    id="globe"
    class.over-land={hand.hovered == :land}
    class.over-knob={hand.hovered == :knob}
    class.holding={hand.held is not none}
    role="img"
    aria-label="The {viewpoint.projection.name}"
    on.pointerdown={hand.press(event)}
    on.pointermove={hand.move(event)}
    on.pointerup={hand.lift(event)}
    on.pointercancel={hand.cancel()}
    on.wheel.prevent={hand.wheel(event)}
    on.mount={await animate(element)}
  ></canvas>
}

fn animate(canvas: HTMLCanvasElement) {
  var drawn: Scene? = none
  var last_frame = await Window.next_frame()
  loop {
    hand.make_room(measure(canvas))
    next = current_scene()
    if drawn != next { draw(canvas, next) }
    drawn = next

    // A hidden tab gets no frames, so a long gap counts as a short one.
    now = await Window.next_frame()
    advance(min(now - last_frame, 250.0) / 1000.0)
    last_frame = now
  }
}

// The controls' sizes depend on their words and on the player's fonts, so they're measured.
fn measure(canvas: HTMLCanvasElement) -> Room {
  Room(
    F64(canvas.client_width),
    F64(canvas.client_height),
    title: rect_of(document.element("h1")),
    buttons: rect_of(document.element("div.zoom")),
    bar: rect_of(document.element("footer.controls")),
  )
}

fn rect_of(element: HTMLElement) -> Rect {
  (left, top) = (F64(element.offset_left), F64(element.offset_top))
  Rect {
    left,
    top,
    right: left + F64(element.offset_width),
    bottom: top + F64(element.offset_height),
  }
}

fn advance(seconds: F64) {
  viewpoint.advance(seconds)
  hand.advance(seconds)
  finale.advance(seconds)
  easing.advance(seconds)
}

fn current_scene() -> Scene {
  Scene {
    camera: viewpoint.camera,
    poses: easing.poses,
    shores: easing.shores,
    layers: puzzle.game.layers(puzzle.selected),
    selected: puzzle.selected,
    is_pinned: List.filled_by(puzzle.game.board.size(), i => puzzle.game.is_pinned(i)),
    is_holding: hand.held is not none,
    would_lock: hand.would_lock,
    hint: puzzle.open_hint,
    grid: finale.grid,
    film_time: finale.showing?.time,
    dial: puzzle.movable.map(fragment => puzzle.game.dial(fragment)),
  }
}

fn draw(canvas: HTMLCanvasElement, shown: Scene) {
  pen = fitted_pen(canvas, shown.camera.room.width, shown.camera.room.height) else return
  paint(pen, puzzle.game.planet, shown)
}
