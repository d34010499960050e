import math { pi }
import ./samples { Place, Turn, is_at, place }
import ./vector { front, right, up }

test "a quarter turn about the north pole carries land east" {
  expect is_at(Rotation.about(up, pi / 2.0).apply(front), right)
  expect up.turn_between(place(30, 10), place(-20, 100)).is_near(pi / 2.0, 1e-9)
}

test "the way between two places arrives, even if they're opposite" (from: Place, to: Place) {
  for goal in [to.vector(), from.vector(), from.vector() * -1.0] {
    expect is_at(Rotation.between(from.vector(), goal).apply(from.vector()), goal)
  }
}

test "rotations combine in order, and can be undone" (first: Turn, second: Turn, at: Place) {
  (a, b, point) = (first.rotation(), second.rotation(), at.vector())
  expect is_at(a.then(b).apply(point), b.apply(a.apply(point)))
  expect is_at(a.inverse().apply(a.apply(point)), point)
}

test "a triangle is neither stretched nor mirrored by many trips over the poles" {
  (a, b, c) = (place(0, 0), place(0, 30), place(20, 0))
  var pose = Rotation.identity()
  for _ in 0..20_000 {
    pose = pose.then(Rotation.about(right, pi / 50.0))
    expect pose.apply(a).angle_to(pose.apply(b)).is_near(pi / 6.0, 1e-12)
    expect pose.apply(a).angle_to(pose.apply(c)).is_near(pi / 9.0, 1e-12)
    expect pose.apply(a).turn_between(pose.apply(b), pose.apply(c)).is_near(pi / 2.0, 1e-12)
  }
}

test "halfway between two rotations is on the short way round" {
  half = Rotation.about(up, 3.0).toward(Rotation.about(up, -3.0), 0.5)
  expect half.angle_to(Rotation.about(up, pi)) < 1e-9
}
