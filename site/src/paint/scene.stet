// Draws one frame.
import browser
import ../planet/planet { Planet }
import ../rules/hint { Hint }
import ../sphere/camera { Camera }
import ../sphere/dial { Dial }
import ../sphere/lens { Lens }
import ../sphere/outline
import ../sphere/rect { Rect }
import ../sphere/room { Room }
import ../sphere/rotation { Rotation }
import ../sphere/vector { Vector }
import ./atmosphere
import ./breakup
import ./far_side
import ./labels { Labels }
import ./land { Piece, Rim }
import ./name_tags
import ./ocean
import ./overlays
import ./paths { Pen }

// By this time in the film, the cracks are wide enough to take over from the seams' lines.
const cracks_show_at = 0.03

// All that a frame shows, apart from the planet. One that's the same as the last needn't be drawn.
pub data Scene {
  camera: Camera,
  poses: List<Rotation>,
  shores: List<List<Vector>>,
  layers: List<List<Size>>,
  selected: Size?,
  is_pinned: List<Bool>,
  is_holding: Bool,
  would_lock: Bool,
  dial: Dial?,
  hint: Hint?,
  grid: Rotation,
  film_time: F64?,
}

pub fn paint(pen: Pen, planet: Planet, scene: Scene) {
  lens = scene.camera.lens()
  pen.line_join = :round
  pen.text_align = :center
  pen.text_baseline = :middle

  pen.font = name_tags.font(lens)
  widths = planet.fragments.map(fragment => pen.measure_text(fragment.name).width)
  arranged = labels.arrange(planet, scene, widths)

  surface(pen, lens, planet, scene, arranged)
  atmosphere.lay_over(pen, scene.camera)
  if (scene.selected, scene.dial) is (some(selected), some(handles)) {
    overlays.spin_handles(pen, lens.carrying(scene.poses[selected]), handles)
  }

  arranged.paint(pen, planet, scene, :on_top)
  far_side.draw(pen, scene)
}

fn surface(pen: Pen, lens: Lens, planet: Planet, scene: Scene, arranged: Labels) {
  groups = scene.layers.map(group => pieces(lens, planet, scene, group))
  pen.save()
  if lens.projection == :globe { pen.clip(paths.face(lens), :nonzero) }
  ocean.water(pen, lens)
  ocean.graticule(pen, lens.carrying(scene.grid))
  for group in groups {
    for piece in group { land.shallows(pen, piece) }
  }

  if scene.film_time is some(time) {
    breakup.tracks(pen, lens, planet, time)
    breakup.rifts(pen, lens, planet, time)
  }

  for i, group in groups {
    land.group(pen, group, scene.rim_of(scene.layers[i]), planet.clues)
    if lens.projection == :globe { arranged.paint(pen, planet, scene, :on_layer(i)) }
  }

  // The map shows every name, even that of land which lies under other land.
  if lens.projection == :map {
    for i in 0..groups.size { arranged.paint(pen, planet, scene, :on_layer(i)) }
  }

  if scene.hint is some(Hint { fragment, neighbor, .. }) {
    overlays.destination(
      pen,
      lens,
      planet.fragments[fragment],
      scene.poses[fragment],
      scene.poses[neighbor],
    )
  }

  if lens.projection == :map { trim(pen, lens, scene.camera.room) }
  pen.restore()
}

// Rubs out all that's outside the oval. The map has twice as much land to draw as the globe, and
// this is quicker than clipping each stroke of it.
fn trim(pen: Pen, lens: Lens, room: Room) {
  outside = paths.face(lens)
  outside.rect(0, 0, room.width, room.height)
  pen.global_composite_operation = :destination_out
  pen.fill_style = "#000"
  pen.fill(outside, :evenodd)
}

// What lies over the planet: the controls, and the small globe with its caption.
pub fn Scene.covers(self) -> List<Rect> {
  Room { title, buttons, bar, .. } = @camera.room
  if far_side.bounds(@camera) is some(small) {
    [title, buttons, bar, small]
  } else {
    [title, buttons, bar]
  }
}

fn Scene.rim_of(self, group: [Size]) -> Rim {
  if not group.any(member => member == @selected) { return :plain }
  if @would_lock { :fitting } else { :selected }
}

// Those members of a group that are at least partly in view.
fn pieces(whole: Lens, planet: Planet, scene: Scene, group: [Size]) -> List<Piece> {
  group.filter_map(i => {
    lens = whole.carrying(scene.poses[i])
    if not lens.sees_any(scene.shores[i]) { return none }
    some(Piece {
      fragment: planet.fragments[i],
      clues: planet.clues_on[i],
      lens,
      shore: paths.shape(lens, scene.shores[i]),
      rough_shore: paths.shape(lens, outline.thinned(scene.shores[i], 4)),
      seams: paths.long_lines(lens, scene.locked_seams(planet, i, group)),
    })
  })
}

// The lines follow the shore as it's drawn, so they close with a join. The film breaks every seam.
fn Scene.locked_seams(self, planet: Planet, fragment: Size, group: [Size]) -> List<List<Vector>> {
  if @film_time is some(time) and time > cracks_show_at { return [] }
  planet.seam_lines_on[fragment]
    .filter(line => group.has(line.neighbor))
    .map(line => line.corners.map(corner => @shores[fragment][corner]))
}
