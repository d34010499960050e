import ./samples { Place, Turn, is_at, place }

fn level() -> Lens {
  Lens { x: 300.0, y: 200.0, radius: 100.0, turn: Rotation.identity() }
}

test "north is up and east is to the right" {
  expect is_at(level().place_at(300.0, 150.0), place(30, 0))
  expect is_at(level().place_at(350.0, 200.0), place(0, 30))
  expect is_at(level().place_at(900.0, 200.0), place(0, 90))
  expect is_at(level().from_behind().place_at(350.0, 200.0), place(0, -150))
}

test "a place is found where it's drawn, unless it's behind" (at: Place, turn: Turn) {
  lens = Lens { ..level(), turn: turn.rotation() }
  spot = lens.spot(at.vector())
  if spot.depth > 0.01 { expect is_at(lens.place_at(spot.x, spot.y), at.vector()) }
  if -0.99 < spot.depth < -0.01 { expect lens.reach(spot.x, spot.y) > 1.0 }
}

fn level_map() -> Lens { Lens { ..level(), projection: :map } }

test "the map is twice as wide as it's tall, with north up and east to the right" {
  (top, side) = (level_map().spot(place(90, 0)), level_map().spot(place(0, 180)))
  expect top.x.is_near(300.0, 1e-6) and top.y.is_near(200.0 - 141.42, 0.01)
  expect side.x.is_near(300.0 + 282.84, 0.01) and side.y.is_near(200.0, 1e-6)
}

test "on the map, every place is found where it's drawn" (at: Place, turn: Turn) {
  lens = Lens { ..level_map(), turn: turn.rotation() }
  spot = lens.spot(at.vector())
  expect lens.reach(spot.x, spot.y) < 1.0 + 1e-9
  expect lens.place_at(spot.x, spot.y).angle_to(at.vector()) < 1e-7
}

test "a word is wholly inside the oval, and moves from its place only for that" (at: Place) {
  lens = level_map()
  (home, spot) = (lens.spot(at.vector()), lens.spot_for_word(at.vector(), 60.0, 12.0))
  for (x, y) in [(-30.0, -6.0), (30.0, -6.0), (30.0, 6.0), (-30.0, 6.0)] {
    expect lens.reach(spot.x + x, spot.y + y) <= 1.0
  }

  expect (spot.x - home.x).hypot(spot.y - home.y) < 36.0
  if lens.reach(home.x, home.y) < 0.85 { expect spot == home }
}

test "a mark that the edge cuts is drawn on both sides" {
  lens = level_map()
  rest = lens.spot_beyond_edge(place(30, 179), 0.03) else panic("it's drawn on one side")
  edge = lens.spot(place(30, -180))
  expect lens.reach(rest.x, rest.y) > 1.0 and (rest.x - edge.x).hypot(rest.y - edge.y) < 2.0
  expect lens.spot_beyond_edge(place(30, 160), 0.03) is none
}
