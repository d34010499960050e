import random { Rng }
import test_tabs { css, wait }
import ../planet/planet { Recipe }
import ../player { Player, globe, room_in, start, start_on }
import ../rules/layout { at, placed }
import ../rules/game { Game }
import ../rules/progress { Progress }
import ../sphere/camera { Camera }
import ../sphere/lens { Lens }
import ../sphere/room { Room }
import ../sphere/rotation { Rotation }
import ../sphere/vector { Vector, front, right }
import ./lettering { letter_size, usual_box, width_of }

fn scene_of(game: Game, camera: Camera) -> Scene {
  Scene {
    camera,
    poses: game.board.all_poses(),
    shores: game.shores,
    layers: game.layers(none),
    selected: none,
    is_pinned: List.filled_by(game.board.size(), i => game.is_pinned(i)),
    is_holding: false,
    would_lock: false,
    dial: none,
    hint: none,
    grid: Rotation.identity(),
    film_time: none,
  }
}

fn labels_of(planet: Planet, scene: Scene) -> Labels {
  arrange(
    planet,
    scene,
    planet.fragments.map(fragment => width_of(fragment.name, scene.camera.lens())),
  )
}

fn are_apart(a: Rect, b: Rect) -> Bool {
  max(a.left, b.left) >= min(a.right, b.right) or max(a.top, b.top) >= min(a.bottom, b.bottom)
}

// The names that lie over another name or a pin.
fn overlapping(planet: Planet, arranged: Labels) -> List<Text> {
  arranged.names
    .filter(
      name => (arranged.pins + arranged.names.filter(other => other != name)).any(
        other => not are_apart(name.rect, other.rect)
      )
    )
    .map(name => planet.fragments[name.fragment].name)
}

fn draw_turn(edit rng: Rng, widest: F64) -> Rotation {
  axis = Vector { x: rng.float() - 0.5, y: rng.float() - 0.5, z: rng.float() - 0.5 }
  Rotation.about(axis, widest * rng.float())
}

// Some land is joined, some is scattered, some lies in a heap, and about a third has a pin in it.
fn draw_game(edit rng: Rng, planet: Planet) -> Game {
  joined = rng.below(11)
  fragments = List.filled_by(planet.fragments.size, i => {
    is_joined = rng.below(10) < joined
    pose = if is_joined {
      Rotation.identity()
    } else {
      widest = [0.5, 3.0][rng.below(2)]
      Rotation.between(planet.fragments[i].center, front).then(draw_turn(edit rng, widest))
    }

    placed(pose, if is_joined { -1 } else { i }, rng.below(3) == 0)
  })

  Progress { recipe: planet.recipe, fragments }.resume_on(planet)
}

// About where the page has its title, its buttons and its bar.
fn usual_room(width: F64, height: F64) -> Room {
  Room(
    width,
    height,
    title: Rect {
      left: 16.0,
      top: 20.0,
      right: 160.0,
      bottom: if width > 900.0 { 106.0 } else { 47.0 },
    },
    buttons: Rect { left: width - 152.0, top: 20.0, right: width - 12.0, bottom: 52.0 },
    bar: Rect.around(width / 2.0, height - 40.0, min(width - 16.0, 644.0), 56.0),
  )
}

fn draw_camera(edit rng: Rng) -> Camera {
  (width, height) = [(375.0, 494.0), (327.0, 331.0), (940.0, 800.0), (800.0, 740.0)][rng.below(4)]
  Camera {
    room: usual_room(width, height),
    projection: if rng.below(2) == 0 { :globe } else { :map },
    zoom: [1.0, 1.0 + 2.0 * rng.float(), 3.0][rng.below(3)],
    turn: draw_turn(edit rng, 2.0),
  }
}

test "no name overlaps another or a pin, and only a crowded one moves or is left out" (
  recipe: Recipe,
  seed: u16,
) {
  set_time_limit(5m)
  var rng = random.new(seed)
  planet = Planet(recipe)
  game = draw_game(edit rng, planet)
  for _ in 0..10 {
    scene = scene_of(game, draw_camera(edit rng))
    (lens, arranged) = (scene.camera.lens(), labels_of(planet, scene))
    expect overlapping(planet, arranged) == []
    for i, center in game.centers() {
      home = usual_box(planet.fragments[i].name, center, lens)
      own = arranged.names.filter(name => name.fragment == i).map(name => name.rect)
      others = arranged.pins + arranged.names.filter(name => name.fragment != i)
      if lens.spot(center).depth <= 0.4 {
        expect own == []
      } else if others.all(other => are_apart(other.rect, home)) {
        expect own == [home]
      } else if own is [moved] {
        expect (moved.x() - home.x()).hypot(moved.y() - home.y()) < 1.3 * letter_size(lens)
        expect encloses(
          game.shores[i],
          lens.carrying(scene.poses[i]).place_at(moved.x(), moved.y()),
        )
      } else {
        expect own == []
      }
    }
  }
}

// The canvas, with its controls where the browser has laid them out.
fn Player.room(self) -> Room {
  canvas = room_in(@tab)
  [title, buttons, bar] = @tab.bounding_boxes(css(".stage h1, .zoom, .controls")).map(box => Rect {
    left: box.x,
    top: box.y,
    right: box.x + box.width,
    bottom: box.y + box.height,
  }) else panic("there aren't just three controls")

  Room(canvas.width, canvas.height, title, buttons, bar)
}

// Where the names and pins should be on the player's canvas.
fn Player.labels(self) -> Labels {
  wait(400ms)
  unzoomed = Camera { room: @room(), projection: @lens.projection, turn: @lens.turn }
  camera = Camera { ..unzoomed, zoom: @lens.radius / unzoomed.lens().radius }
  scene = scene_of(@saved_game(), camera)
  labels_of(@planet, Scene { ..scene, poses: @poses })
}

// Whether the pin is red from its head to both ends of its base, and has its needle.
fn Player.sees_whole_pin(self, pin: Label) -> Bool {
  scale = letter_size(@lens) / 16.0
  colors = [(0.0, 7.0), (0.0, -7.5), (0.0, -3.5), (0.0, 1.0), (-3.0, 1.8), (3.0, 1.8)].map(
    ((x, y)) => @tab.color_at(globe(), pin.rect.x() + x * scale, pin.rect.y() + y * scale)
  )
  colors[0].r < 150 and colors[1..].all(color => color.r > 130 and color.g < 80)
}

fn start_shattered_map(number: Int, width: Int, height: Int) -> Player {
  var player = start_on(Recipe { number, level: :shattered })
  player.resize(width, height)
  player.sharpen()
  player.switch_view()
  player
}

test "on Shattered 12's map, the whole pin shows, and no name overlaps it or another"
    with test_tabs {
  set_time_limit(5m)
  (width, height) = each((375, 667), (1280, 800))
  var player = start_shattered_map(12, width, height)
  members = player.all_but("Jorenna")
  player.set_out([at(0, members)])
  player.tab.press("n")
  wait(2s)
  player.face_group(members)
  player.tab.press("p")
  arranged = player.labels()
  expect arranged.pins.size == 1 and player.sees_whole_pin(arranged.pins[0])
  expect overlapping(player.planet, arranged) == []
  expect arranged.names.all(name => player.sees_word_in(name.rect))
  expect arranged.names.size >= if width == 1280 { 12 } else { 10 }
}

test "as Shattered 1's film opens on the map, no name overlaps another" with test_tabs {
  set_time_limit(5m)
  (width, height) = each((375, 667), (1280, 800))
  var player = start_shattered_map(1, width, height)
  player.return_to_finished_game()
  wait(2s)
  player.tab.click("Pause")
  wait(2s)
  expect player.tab.is_visible("240 million years ago")
  player.poses = player.planet.poses_at(0.0)
  player.lens.turn = Rotation.identity()
  arranged = player.labels()
  expect overlapping(player.planet, arranged) == []
  expect arranged.names.all(name => player.sees_word_in(name.rect))
  expect arranged.names.size >= if width == 1280 { 12 } else { 10 }
}

test "a name that a phone's map leaves out shows once it's in the middle at full zoom"
    with test_tabs {
  set_time_limit(5m)
  var player = start_shattered_map(12, 375, 667)
  members = player.all_but("Jorenna")
  player.set_out([at(0, members)])
  player.visit_group(members)
  player.tab.press("p")
  shown = player.labels().names.map(name => name.fragment)
  left_out = members.filter(i => not shown.has(i))
  expect left_out.map(i => player.name(i)) == ["Lumeth"]
  player.roll_map(player.center(left_out[0]), player.place_at(0.0, 0.0))
  player.zoom_in_fully()
  expect player.sees_word(player.pixel(0.0, 0.0))
}

test "every name of a whole landmass shows in the middle of a phone at full zoom, in both views" (
  recipe: Recipe,
  is_map: Bool,
) {
  planet = Planet(recipe)
  whole = placed(Rotation.identity(), 0, false)
  game = Progress { recipe, fragments: List.filled(planet.fragments.size, whole) }.resume_on(planet)
  for i, center in game.centers() {
    camera = Camera {
      room: Room.bare(375.0, 494.0),
      projection: if is_map { :map } else { :globe },
      zoom: 3.0,
      turn: Rotation.between(center, front),
    }

    expect labels_of(planet, scene_of(game, camera)).names.any(name => name.fragment == i)
  }
}

// Whether it's wholly on the canvas, and clear of the controls and of any other covers.
fn is_in_plain_view(rect: Rect, room: Room, covers: [Rect] = []) -> Bool {
  rect.left >= 0.0
    and rect.top >= 0.0
    and rect.right <= room.width
    and rect.bottom <= room.height
    and (covers + [room.title, room.buttons, room.bar]).all(cover => are_apart(cover, rect))
}

// Expects one pin, whole and by a name that's in plain view, and returns that name.
fn Player.expect_one_pin(self, in_view: [Str]) -> Text {
  (arranged, room) = (@labels(), @room())
  plain = arranged.names.filter(name => is_in_plain_view(name.rect, room))
  expect in_view.all(
    title => plain.any(name => @name(name.fragment) == title and @sees_word_in(name.rect))
  )
  [pin] = arranged.pins else panic("there isn't just one pin")
  expect is_in_plain_view(pin.rect, room) and @sees_whole_pin(pin)
  expect plain.any(
    name => name.fragment == pin.fragment and not are_apart(name.rect, Rect {
      ..pin.rect,
      top: pin.rect.top - 1.0,
      bottom: pin.rect.bottom + 1.0,
    })
  )
  @name(pin.fragment)
}

test "zoomed in, pinned land shows its pin by a name that's in plain view" with test_tabs {
  set_time_limit(5m)
  var player = start()
  player.sharpen()
  members = player.all_but("Soland")
  player.set_out([at(0, members)])
  player.visit_group(members)
  player.tab.press("p")
  player.zoom_in_fully()
  expect player.expect_one_pin(["Fennia"]) == "Fennia"

  player.switch_view()
  player.lens.radius *= 3.0
  for _ in 0..3 {
    player.tab.press("up")
    wait(2s)
    player.note_roll(right, -0.35)
  }

  _ = player.expect_one_pin(["Kestune", "Umbica"])
}

test "a pin goes to another name when the bar covers its own" with test_tabs {
  set_time_limit(5m)
  var player = start()
  player.sharpen()
  members = player.all_but("Soland")
  player.set_out([at(0, members)])
  player.visit_group(members)
  player.tab.press("p")
  player.zoom_in_fully()
  player.switch_view()
  player.lens.radius *= 3.0
  player.expect_pin_above("Wendis")

  player.roll_map(player.lens.place_at(280.0, 195.0), player.lens.place_at(400.0, 775.0))
  (wendis, bar) = (player.lens.spot(player.center(player.find("Wendis"))), player.room().bar)
  expect bar.left < wendis.x < bar.right and bar.top < wendis.y < bar.bottom
  player.expect_pin_above("Caldium")
}

fn Player.expect_pin_above(self, name: Str) {
  expect @expect_one_pin([name]) == name
  expect @labels().pins[0].rect.bottom < @lens.spot(@center(@find(name))).y
}

// Whether the globe draws other land over the middle of a label.
fn is_under_land(game: Game, lens: Lens, label: Label) -> Bool {
  layers = game.layers(none)
  own = layers.find_where(group => group.has(label.fragment)) else panic("it's in no layer")
  lens.projection == :globe and layers[own + 1..].flat_map(group => group).any(i => {
    encloses(
      game.shores[i],
      lens.carrying(game.board.pose(i)).place_at(label.rect.x(), label.rect.y()),
    )
  })
}

fn expect_pins(recipe: Recipe, seed: u16) {
  var rng = random.new(seed)
  planet = Planet(recipe)
  game = draw_game(edit rng, planet)
  for _ in 0..30 {
    camera = draw_camera(edit rng)
    (lens, arranged) = (camera.lens(), labels_of(planet, scene_of(game, camera)))
    var covers = List<Rect>()
    if camera.far_side() is some(small) {
      covers.push(
        Rect.around(small.x, small.y + 10.0, 2.0 * small.radius, 2.0 * small.radius + 20.0)
      )
    }

    for group in game.board.groups() {
      pins = arranged.pins.filter(pin => group.has(pin.fragment))
      expect pins.size <= if game.is_pinned(group[0]) { 1 } else { 0 }
      is_due = game.is_pinned(group[0]) and arranged.names.any(name => {
        group.has(name.fragment)
          and is_in_plain_view(name.rect, camera.room, covers)
          and not is_under_land(game, lens, name)
      })

      if not is_due { continue }
      expect pins.size == 1 and pins[0].tier == :on_top
      order = arranged.pins.find(pins[0]) else panic("it's not listed")
      rivals = arranged.pins[order + 1..].map(pin => pin.rect)
      expect is_in_plain_view(pins[0].rect, camera.room, covers + rivals)
    }
  }
}

test "a pinned landmass shows its one pin whenever one of its names is in plain view" (
  recipe: Recipe,
  seed: u16,
) {
  set_time_limit(5m)
  expect_pins(recipe, seed)
}

test "a pin shows where its name only just has room, or where another pin has none" {
  expect_pins(Recipe { number: 750, level: :shattered }, 749)
  expect_pins(Recipe { number: 2239, level: :shattered }, 2238)
}
