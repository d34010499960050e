import ./samples { Place, Turn, is_at, place }

fn level() -> Lens {
  Lens { x: 300.0, y: 200.0, radius: 100.0, turn: Rotation.identity() }
}

test "north is up and east is to the right" {
  expect is_at(level().place_at(300.0, 150.0), place(30, 0))
  expect is_at(level().place_at(350.0, 200.0), place(0, 30))
  expect is_at(level().place_at(900.0, 200.0), place(0, 90))
  expect is_at(level().from_behind().place_at(350.0, 200.0), place(0, -150))
}

test "a place is found where it's drawn, unless it's behind" (at: Place, turn: Turn) {
  lens = Lens { ..level(), turn: turn.rotation() }
  spot = lens.spot(at.vector())
  if spot.depth > 0.01 { expect is_at(lens.place_at(spot.x, spot.y), at.vector()) }
  if -0.99 < spot.depth < -0.01 { expect lens.reach(spot.x, spot.y) > 1.0 }
}
