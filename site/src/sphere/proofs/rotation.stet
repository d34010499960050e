// The algebra behind the claims about two poses. Each lemma is either an identity or a bound on
// rounding, since the prover can't find both at once.
part of rotation

// A Rotation's parts, which needn't have length 1.
data Quaternion { w: F64, x: F64, y: F64, z: F64 }

spec fn parts(of: Rotation) -> Quaternion { Quaternion { w: of.w, x: of.x, y: of.y, z: of.z } }

spec fn inner(a: Quaternion, b: Quaternion) -> F64 { a.w * b.w + a.x * b.x + a.y * b.y + a.z * b.z }

spec fn product(a: Quaternion, b: Quaternion) -> Quaternion {
  Quaternion {
    w: b.w * a.w - b.x * a.x - b.y * a.y - b.z * a.z,
    x: b.w * a.x + b.x * a.w + b.y * a.z - b.z * a.y,
    y: b.w * a.y - b.x * a.z + b.y * a.w + b.z * a.x,
    z: b.w * a.z + b.x * a.y - b.y * a.x + b.z * a.w,
  }
}

spec fn turned(q: Quaternion, place: Vector) -> Vector {
  opaque
  x = first_axis(q.w, q.x, q.y, q.z)
  y = first_axis(q.w, q.y, q.z, q.x)
  z = first_axis(q.w, q.z, q.x, q.y)
  Axes { x, y: Vector { x: y.z, y: y.x, z: y.y }, z: Vector { x: z.y, y: z.z, z: z.x } }.locate(
    place
  )
}

spec fn is_small(q: Quaternion) -> Bool {
  q.w.abs() <= 1.01 and q.x.abs() <= 1.01 and q.y.abs() <= 1.01 and q.z.abs() <= 1.01
}

spec fn is_unit(q: Quaternion) -> Bool { is_small(q) and (inner(q, q) - 1.0).abs() <= 1e-14 }

spec fn is_rounded(q: Quaternion, exact: Quaternion) -> Bool {
  (q.w - exact.w).abs() <= 2e-13
    and (q.x - exact.x).abs() <= 2e-13
    and (q.y - exact.y).abs() <= 2e-13
    and (q.z - exact.z).abs() <= 2e-13
}

spec fn is_close(a: Vector, b: Vector, limit: F64) -> Bool {
  (a.x - b.x).abs() <= limit and (a.y - b.y).abs() <= limit and (a.z - b.z).abs() <= limit
}

proof fn parts_are_unit(pose: Rotation) { claim is_unit(parts(pose)) }

proof fn apply_is_turned(pose: Rotation, place: Vector) {
  claim identical(pose.apply(place), turned(parts(pose), place))
}

proof fn errors_add_up(a: F64, b: F64, c: F64) {
  require b.abs() <= 100.0, (a - b).abs() <= 4e-11, (b - c).abs() <= 4e-11
  claim (a - c).abs() <= 1e-10
}

proof fn product_is_unit(a: Quaternion, b: Quaternion) {
  require is_unit(a), is_unit(b)

  spec both = product(a, b)
  claim (inner(both, both) - 1.0).abs() <= 8e-14
  claim is_small(both)
}

proof fn scaling_changes_little(q: Quaternion) {
  require is_small(q), (inner(q, q) - 1.0).abs() <= 8e-14
  claim is_rounded(parts(normalized(q.w, q.x, q.y, q.z)), q)
}

proof fn product_turns_twice(a: Quaternion, b: Quaternion, place: Vector) {
  require is_small(a), is_small(b), is_in_reach(place)

  spec once = turned(product(a, b), place)
  spec twice = turned(b, turned(a, place))
  claim (once.x - twice.x).abs() <= 4e-11
  claim (once.y - twice.y).abs() <= 4e-11
  claim (once.z - twice.z).abs() <= 4e-11
}

proof fn rounding_turns_little(q: Quaternion, exact: Quaternion, place: Vector) {
  require is_small(q), is_small(exact), is_rounded(q, exact), is_in_reach(place)
  claim is_close(turned(q, place), turned(exact, place), 4e-11)

  spec far = turned(exact, place)
  claim far.x.abs() <= 100.0 and far.y.abs() <= 100.0 and far.z.abs() <= 100.0
}

proof fn stays_in_reach(pose: Rotation, place: Vector) {
  require is_in_reach(place), place.dot(place) <= 1.001
  claim is_in_reach(pose.apply(place))

  keeps_size_and_shape(pose, place, place)
}

proof fn rounded_product_turns_twice(
  both: Quaternion,
  a: Quaternion,
  b: Quaternion,
  place: Vector,
) {
  require is_unit(a),
    is_unit(b),
    is_small(both),
    is_rounded(both, product(a, b)),
    is_in_reach(place)

  spec once = turned(both, place)
  spec twice = turned(b, turned(a, place))
  claim is_close(once, twice, 1e-10)

  spec exact = turned(product(a, b), place)
  product_is_unit(a, b)
  rounding_turns_little(both, product(a, b), place)
  product_turns_twice(a, b, place)

  // Those two errors add up in each coordinate.
  errors_add_up(once.x, exact.x, twice.x)
  errors_add_up(once.y, exact.y, twice.y)
  errors_add_up(once.z, exact.z, twice.z)  // The prover can do without one of the three.
}

proof fn turns_twice(both: Rotation, a: Rotation, b: Rotation, place: Vector) {
  require is_product(both, a, b), is_on_globe(place)
  claim is_close(both.apply(place), b.apply(a.apply(place)), 1e-10)

  // Without these, the search takes minutes.
  parts_are_unit(both)
  parts_are_unit(a)
  apply_is_turned(both, place)
  rounded_product_turns_twice(parts(both), parts(a), parts(b), place)
}

proof fn stays_in_reach_twice(a: Rotation, b: Rotation, place: Vector) {
  require is_on_globe(place)
  claim is_in_reach(a.apply(place)) and is_in_reach(b.apply(a.apply(place)))

  keeps_size_and_shape(a, place, place)
  stays_in_reach(b, a.apply(place))
}

proof fn close_places_have_close_gaps(
  a: Vector,
  b: Vector,
  near_a: Vector,
  near_b: Vector,
  gap: F64,
) {
  require is_in_reach(a), is_in_reach(b), is_close(near_a, a, 1e-10), is_close(near_b, b, 1e-10)
  require (a.dot(b) - gap).abs() <= 1e-10
  claim (near_a.dot(near_b) - gap).abs() <= 1e-9
}

proof fn products_scale_dots(a: Quaternion, b: Quaternion, shift: Quaternion) {
  require is_small(a), is_small(b), is_small(shift)
  claim (inner(product(a, shift), product(b, shift)) - inner(a, b) * inner(shift, shift)).abs()
    <= 1e-12
}

proof fn scaling_by_one(scaled: F64, value: F64, one: F64) {
  require value.abs() <= 5.0, (one - 1.0).abs() <= 1e-14, (scaled - value * one).abs() <= 1e-12
  claim (scaled - value).abs() <= 4e-11
}

proof fn rounding_keeps_dots(
  a: Quaternion,
  b: Quaternion,
  exact_a: Quaternion,
  exact_b: Quaternion,
) {
  require is_small(exact_a), is_small(exact_b), is_rounded(a, exact_a), is_rounded(b, exact_b)
  claim (inner(a, b) - inner(exact_a, exact_b)).abs() <= 4e-11
}

proof fn rounded_products_keep_dots(
  a: Quaternion,
  b: Quaternion,
  shift: Quaternion,
  to_a: Quaternion,
  to_b: Quaternion,
) {
  require is_unit(a), is_unit(b), is_unit(shift)
  require is_rounded(to_a, product(a, shift)), is_rounded(to_b, product(b, shift))
  claim (inner(to_a, to_b) - inner(a, b)).abs() <= 1e-10

  spec exact = inner(product(a, shift), product(b, shift))
  product_is_unit(a, shift)
  product_is_unit(b, shift)
  rounding_keeps_dots(to_a, to_b, product(a, shift), product(b, shift))
  products_scale_dots(a, b, shift)
  scaling_by_one(exact, inner(a, b), inner(shift, shift))
  errors_add_up(inner(to_a, to_b), exact, inner(a, b))
}

// How much of the place lies along the axis of the turn from `a` to `b`, times the sine of half
// that turn.
spec fn along_axis(a: Quaternion, b: Quaternion, place: Vector) -> F64 {
  place.x * (a.w * b.x - a.x * b.w - a.y * b.z + a.z * b.y)
    + place.y * (a.w * b.y - a.y * b.w - a.z * b.x + a.x * b.z)
    + place.z * (a.w * b.z - a.z * b.w - a.x * b.y + a.y * b.x)
}

proof fn gap_in_terms_of_twist(a: Quaternion, b: Quaternion, place: Vector) {
  require is_small(a), is_small(b), is_in_reach(place)

  spec along = along_axis(a, b, place)
  spec twist = 2.0 * inner(a, b) * inner(a, b) - inner(a, a) * inner(b, b)
  claim (
    turned(a, place).dot(turned(b, place)) - (twist * place.dot(place) + 2.0 * along * along)
  ).abs() <= 1e-10
}

proof fn a_square_only_adds(gap: F64, half: F64, along: F64, a: F64, b: F64, place: F64) {
  require half.abs() <= 5.0, along.abs() <= 15.0
  require (a - 1.0).abs() <= 1e-14, (b - 1.0).abs() <= 1e-14, (place - 1.0).abs() <= 1e-12
  require (gap - ((2.0 * half * half - a * b) * place + 2.0 * along * along)).abs() <= 1e-10
  claim gap >= 2.0 * half * half - 1.0 - 1e-9
}

proof fn twist_limits_gap(a: Quaternion, b: Quaternion, place: Vector) {
  require is_unit(a), is_unit(b), is_on_globe(place)

  spec gap = turned(a, place).dot(turned(b, place))
  claim gap >= 2.0 * inner(a, b) * inner(a, b) - 1.0 - 1e-9

  gap_in_terms_of_twist(a, b, place)
  a_square_only_adds(
    gap,
    inner(a, b),
    along_axis(a, b, place),
    inner(a, a),
    inner(b, b),
    place.dot(place),
  )
}
