// Plays the page as a person would. It finds where to point from its own copy of the planet.
import json
import test_tabs { BrowserTab, TestColor, css, open_blank_tab, open_tab, wait }
import ./paint/lettering { usual_box }
import ./planet/coast { mended }
import ./planet/lookup { fragment_named }
import ./planet/planet { Fragment, Planet, Recipe }
import ./rules/game { Game }
import ./rules/layout { Landmass, at, save_of }
import ./rules/progress { Progress }
import ./rules/seam { Seam }
import ./sphere/camera { Camera, best_view, most_zoom }
import ./sphere/dial { Dial }
import ./sphere/lens { Lens, Spot }
import ./sphere/oval { MapPoint }
import ./sphere/rect { Rect }
import ./sphere/room { Room }
import ./sphere/rotation { Rotation }
import ./sphere/vector { Vector, front }

pub data Player {
  tab: BrowserTab,
  planet: Planet,
  lens: Lens,
  poses: List<Rotation>,
  window: (Int, Int) = (1280, 800),
}

pub fn globe() -> Text { css("#globe") }

pub fn start() -> Player {
  tab = open_tab("/")
  tab.set_frame_rate(5)
  Player(tab, Recipe { number: 1, level: :classic })
}

pub fn start_on(recipe: Recipe) -> Player {
  tab = open_blank_tab()
  tab.store(:local, "progress", json.encode(Progress { recipe }))
  tab.visit("/")
  tab.set_frame_rate(5)
  Player(tab, recipe)
}

pub fn start_on_map() -> Player {
  var player = start()
  player.switch_view()
  player
}

// The tests' usual window is so large that the controls make no difference.
pub fn room_in(tab: BrowserTab) -> Room {
  box = tab.bounding_box(globe())
  Room.bare(box.width, box.height)
}

// Takes over a tab that has just begun this planet.
pub fn Player.new(tab: BrowserTab, recipe: Recipe) -> Player {
  wait(400ms)
  world = Planet(recipe)
  lens = Camera { room: room_in(tab), turn: best_view(world.centers_at(1.0)) }.lens()
  Player { tab, lens, poses: world.poses_at(1.0), planet: world }
}

// Loads a save with this land in it. The rest is loose, and lies at `rest` or else as it starts.
pub fn Player.set_out(edit self, land: [Landmass], rest: Rotation? = none) {
  @poses = @planet.poses_at(1.0).map(start => rest else start)
  for landmass in land {
    for member in landmass.members { @poses[member] = landmass.pose }
  }

  @store(save_of(@planet.recipe, land, @poses))
  @tab.reload()
  wait(400ms)
  @lens.turn = best_view(@fragments().map(i => @center(i)))
}

// Loads a save in which the landmass was built halfway round the equator, with two hints.
pub fn Player.return_to_finished_game(self) {
  @store(Progress { ..save_of(@planet.recipe, [at(180, @fragments())], @poses), hints_taken: 2 })
  @tab.reload()
}

// Has another tab save all the land as loose, where the player believes it is. The view stays.
pub fn Player.hear_poses(self) {
  @store(save_of(@planet.recipe, [], @poses))
  wait(400ms)
}

pub fn Player.store(self, saved: Progress) { @tab.store(:local, "progress", json.encode(saved)) }

// Presses M, with the view unzoomed.
pub fn Player.switch_view(edit self) {
  @tab.press("m")
  wait(400ms)
  @lens =
    Camera { room: room_in(@tab), projection: @lens.projection.other(), turn: @lens.turn }.lens()
}

// Changes the window, with the view unzoomed. The lens is right if the controls aren't in the way.
pub fn Player.resize(edit self, width: Int, height: Int) {
  @window = (width, height)
  @tab.resize(width, height)
  wait(400ms)
  @lens = Camera { room: room_in(@tab), projection: @lens.projection, turn: @lens.turn }.lens()
}

// Doubles the screen's pixels each way, so that a fine line fills one. The canvas takes that up
// only when it's next drawn, so the window is made a pixel wider for a moment.
pub fn Player.sharpen(self) {
  (width, height) = @window
  for extra in [1, 0] {
    @tab.resize(width + extra, height, pixel_ratio: 2.0)
    wait(200ms)
  }

  expect @tab.attribute(globe(), "width") == "{(2.0 * room_in(@tab).width).to_fixed(0)}"
}

pub fn Player.zoom_in_fully(edit self) {
  for _ in 0..4 { @tab.click("Zoom in") }
  wait(400ms)
  @lens.radius *= most_zoom
}

// The pixel at a spot on the map, where each of these runs from -1 to 1 over the oval.
pub fn Player.pixel(self, across: F64, up: F64) -> Spot { @lens.spot_of(MapPoint { across, up }) }

pub fn Player.place_at(self, across: F64, up: F64) -> Vector {
  spot = @pixel(across, up)
  @lens.place_at(spot.x, spot.y)
}

pub fn Player.saved(self) -> Progress {
  json.decode<Progress>(@tab.stored(:local, "progress") else panic("nothing is saved"))
}

pub fn Player.saved_game(self) -> Game { @saved().resume_on(@planet) }

pub fn Player.saved_pose(self, fragment: Size) -> Rotation { @saved_game().board.pose(fragment) }

// Whether every continent is saved where the player believes it is, to within this angle.
pub fn Player.has_saved_poses(self, within: F64 = 1e-9) -> Bool {
  board = @saved_game().board
  List.filled_by(@poses.size, i => board.pose(i).angle_to(@poses[i])).all(gap => gap < within)
}

pub fn Player.fragments(self) -> List<Size> { List.filled_by(@poses.size, i => Size(i)) }
pub fn Player.find(self, name: Str) -> Size { fragment_named(@planet, name) }
pub fn Player.name(self, fragment: Size) -> Text { @planet.fragments[fragment].name }

pub fn Player.all_but(self, name: Str) -> List<Size> { @fragments().filter(i => i != @find(name)) }

pub fn Player.center(self, fragment: Size) -> Vector {
  @poses[fragment].apply(@planet.fragments[fragment].center)
}

// The pose that has a fragment's center at a place, by the shortest way from its ancient one.
pub fn Player.pose_at(self, fragment: Size, place: Vector) -> Rotation {
  Rotation.between(@planet.fragments[fragment].center, place)
}

// A loose fragment's coast, where it lies now.
pub fn Player.coast(self, fragment: Size) -> List<Vector> {
  @planet.fragments[fragment].worn_coast().map(place => @poses[fragment].apply(place))
}

// A loose fragment's ring, at its place on the ancient landmass.
pub fn Player.dial(self, fragment: Size) -> Dial {
  Dial.around(@planet.fragments[fragment].worn_coast())
}

// The place about which a loose fragment spins.
pub fn Player.middle(self, fragment: Size) -> Vector {
  @poses[fragment].apply(@dial(fragment).center)
}

// Notes that the page has rolled the planet about an axis of the screen.
pub fn Player.note_roll(edit self, axis: Vector, angle: F64) {
  @lens.turn = @lens.turn.then(Rotation.about(axis, angle))
}

// These note that the page has rolled the planet round to a place, or to a loose fragment.
pub fn Player.look_at(edit self, place: Vector) {
  @lens.turn = @lens.turn.then(Rotation.between(@lens.turn.apply(place), front))
}

pub fn Player.face(edit self, fragment: Size) { @look_at(@middle(fragment)) }

pub fn Player.visit(edit self, fragment: Size) {
  @tab.click(css(".landmasses button", text: @name(fragment)))
  wait(2s)
  @face(fragment)
}

// Clicks Yaros in the notebook, and waits for the planet to stop.
pub fn Player.face_yaros(edit self) -> Size {
  yaros = @find("Yaros")
  @visit(yaros)
  yaros
}

// The same as `visit`, for some fragments that are joined.
pub fn Player.visit_group(edit self, members: [Size]) {
  @tab.click(css(".landmasses button", showing: @name(members[0])))
  wait(2s)
  @face_group(members)
}

pub fn Player.face_group(edit self, members: [Size]) {
  land = members.flat_map(member => mended(@planet.fragments[member].coast, members))
  @look_at(@poses[members[0]].apply(Dial.around(land).center))
}

pub fn Player.depth(self, fragment: Size) -> F64 { @lens.spot(@center(fragment)).depth }
pub fn Player.coaching(self) -> Text { @tab.texts(css(".coach")).join("") }

pub fn Player.nearest_fragment(self) -> Size {
  @fragments().max_by(i => @depth(i)) else panic("no fragments")
}

// The seam whose two fragments are both best in view.
pub fn Player.nearest_seam(self) -> Seam {
  @planet.seams.max_by(seam => min(@depth(seam.first), @depth(seam.second))) else panic("no seams")
}

// The place in view that's farthest from any fragment.
pub fn Player.open_sea(self) -> Vector {
  places = List.filled_by(49, i => {
    @lens.place_at(
      @lens.x + F64(i % 7 - 3) * @lens.radius * 0.2,
      @lens.y + F64(i / 7 - 3) * @lens.radius * 0.2,
    )
  })

  centers = List.filled_by(@poses.size, i => @center(i))
  places.min_by(place => centers.map(center => center.dot(place)).max() else 0.0)
    else panic("no places")
}

// A place a few pixels beyond the fragment's cape that's nearest the middle of the view.
pub fn Player.just_off_shore(self, fragment: Size) -> Vector {
  eye = @lens.place_at(@lens.x, @lens.y)
  coast = @coast(fragment)
  cape = coast.max_by(place => place.dot(eye)) else panic("no coast")
  Rotation.about(cape.cross(eye), 0.008).apply(cape)
}

pub fn Player.point_at(self, place: Vector) {
  spot = @lens.spot(place)
  expect spot.depth > 0.0
  @tab.point_at(globe(), spot.x, spot.y)
}

pub fn Player.press_at(self, place: Vector) {
  @point_at(place)
  @tab.pointer_down()
}

pub type Pointer = finger | mouse

pub fn Player.put_down(self, pointer: Pointer, x: F64, y: F64) {
  if pointer == :finger { return @tab.finger_down(globe(), x, y) }
  @tab.point_at(globe(), x, y)
  @tab.pointer_down()
}

pub fn Player.move_to(self, pointer: Pointer, x: F64, y: F64) {
  if pointer == :finger { @tab.finger_move(globe(), x, y) } else { @tab.point_at(globe(), x, y) }
}

pub fn Player.lift(self, pointer: Pointer) {
  if pointer == :finger { @tab.finger_up() } else { @tab.pointer_up() }
}

pub fn Player.click(self, x: F64, y: F64) {
  @put_down(:mouse, x, y)
  @lift(:mouse)
}

pub fn Player.tap(self, fragment: Size) {
  @press_at(@center(fragment))
  @tab.pointer_up()
}

pub fn Player.tap_on_map(self, across: F64, up: F64) {
  spot = @pixel(across, up)
  @click(spot.x, spot.y)
}

pub fn Player.selection(self) -> List<Text> { @tab.texts(css("[aria-pressed=true] span")) }

// The notebook's rows that have a pin. None has two.
pub fn Player.pinned_rows(self) -> List<Text> {
  rows = @tab.texts(css(".landmasses li:has([aria-label=Pinned])"))
  expect rows.size == @tab.count(css("[aria-label=Pinned]"))
  rows
}

// Drags the sea on the map, and waits before letting go so that it doesn't coast.
pub fn Player.roll_map(edit self, sea: Vector, to: Vector) {
  @press_at(sea)
  @point_at(to)
  wait(400ms)
  @tab.pointer_up()
  @lens.turn = Rotation.between(sea, to).then(@lens.turn)
}

// Carries a fragment by its center, and doesn't let go.
pub fn Player.carry(edit self, fragment: Size, to: Vector) {
  from = @center(fragment)
  @press_at(from)
  @point_at(to)
  @poses[fragment] = @poses[fragment].then(Rotation.between(from, to))
}

// Drags a knob of a loose fragment that's selected, and doesn't let go.
pub fn Player.spin(edit self, fragment: Size, angle: F64) {
  handles = @dial(fragment)
  pose = @poses[fragment]
  spun = Rotation.about(handles.center, angle).then(pose)
  knob = handles.ring(3)
      .max_by(at => min(@lens.carrying(pose).spot(at).depth, @lens.carrying(spun).spot(at).depth))
    else panic("no knobs")
  @press_at(pose.apply(knob))
  @point_at(spun.apply(knob))
  @poses[fragment] = spun
}

// Carries a fragment to a pose, turning it with the wheel on the way, and doesn't let go.
pub fn Player.bring(edit self, fragment: Size, goal: Rotation) {
  Fragment { center, coast, .. } = @planet.fragments[fragment]
  (to, cape) = (goal.apply(center), coast[0].worn)
  @carry(fragment, to)
  angle = to.turn_between(@poses[fragment].apply(cape), goal.apply(cape))
  @tab.scroll_by(globe(), 0.0, -angle / 0.0015)
  @point_at(to)
  @poses[fragment] = goal
}

pub fn Player.color_at(self, place: Vector) -> TestColor {
  spot = @lens.spot(place)
  expect spot.depth > 0.0
  @tab.color_at(globe(), spot.x, spot.y)
}

pub fn Player.sees_land(self, place: Vector) -> Bool {
  color = @color_at(place)
  color.b < color.r + 45
}

// Whether the fragment is drawn where the player believes it is, with sea just off its coast.
pub fn Player.sees_island(self, fragment: Size) -> Bool {
  (center, coast) = (@center(fragment), @planet.fragments[fragment].coast)
  capes = List
    .filled_by(12, i => @poses[fragment].apply(coast[i * coast.size / 12].worn))
    .filter(cape => @lens.spot(cape).depth > 0.3)
  matches = capes.count(
    cape => @sees_land(center.toward(cape, 0.85)) and not @sees_land(center.toward(cape, 1.15))
  )

  // A line from the center can cross a crooked coast twice, so a few capes may not match.
  capes.size >= 6 and matches * 3 >= capes.size * 2
}

// The same for a fragment that's joined, and so hasn't sea all round it.
pub fn Player.sees_all_of(self, fragment: Size) -> Bool {
  Fragment { center, coast, .. } = @planet.fragments[fragment]
  List
    .filled_by(12, i => center.toward(coast[i * coast.size / 12].worn, 0.7))
    .all(inland => @sees_land(@poses[fragment].apply(inland)))
}

// Whether there are letters at a pixel: dark strokes, with a pale halo between them.
pub fn Player.sees_word(self, at: Spot) -> Bool {
  var strokes = 0, was_pale = false
  for step in -30..=30 {
    color = @tab.color_at(globe(), at.x + F64(step) / 2.0, at.y + 1.0)
    if color.r > 190 and color.b > 160 { was_pale = true }
    if was_pale and max(color.r, color.b) < 125 and (color.r - color.g).abs() < 12 {
      strokes += 1
      was_pale = false
    }
  }

  strokes >= 3
}

pub fn Player.sees_word_in(self, box: Rect) -> Bool {
  @sees_word(Spot { x: box.x(), y: box.y(), depth: 1.0 })
}

// Where a fragment's name is, unless it's crowded.
pub fn Player.name_box(self, fragment: Size) -> Rect {
  usual_box(@name(fragment), @center(fragment), @lens)
}

pub fn Player.sees_name(self, fragment: Size) -> Bool { @sees_word_in(@name_box(fragment)) }

// Colors from all over the canvas.
pub fn Player.picture(self) -> List<TestColor> {
  List.filled_by(
    200,
    i => @tab.color_at(globe(), 45.0 + F64(i % 20) * 45.0, 180.0 + F64(i / 20) * 43.0),
  )
}
