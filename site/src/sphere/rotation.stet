// Land is only ever moved by turning it about the center of the globe. That's why it keeps its size
// and shape, and why the poles are no different from anywhere else.
import ./vector { Vector }

part proofs/rotation

// A quaternion. One of any other length than 1 would stretch what it turns, so each is scaled back
// as it's made, and rounding can't build up however many are combined.
pub type Rotation {
  pub readonly w: F64,
  pub readonly x: F64,
  pub readonly y: F64,
  pub readonly z: F64,
}
  claim (@w * @w + @x * @x + @y * @y + @z * @z - 1.0).abs() <= 1e-14
  claim @w.abs() <= 1.01 and @x.abs() <= 1.01 and @y.abs() <= 1.01 and @z.abs() <= 1.01

pub fn Rotation.identity() -> Rotation { Rotation { w: 1.0, x: 0.0, y: 0.0, z: 0.0 } }

// Returns none if the parts are too small or too large to be scaled safely.
pub fn Rotation.from_parts(w: F64, x: F64, y: F64, z: F64) -> Rotation? {
  if not (w.abs() <= 8.0 and x.abs() <= 8.0 and y.abs() <= 8.0 and z.abs() <= 8.0) { return none }
  length = (w * w + x * x + y * y + z * z).sqrt()
  if length < 0.1 { return none }
  Rotation { w: w / length, x: x / length, y: y / length, z: z / length }
}

fn normalized(w: F64, x: F64, y: F64, z: F64) -> Rotation {
  Rotation.from_parts(w, x, y, z) else panic("these parts are nowhere near a rotation's")
}

// Turns counterclockwise, for someone who looks down on the place `axis`.
pub fn Rotation.about(axis: Vector, angle: F64) -> Rotation {
  part = axis.unit() * (angle / 2.0).sin()
  normalized((angle / 2.0).cos(), part.x, part.y, part.z)
}

// The shortest way from one place to another.
pub fn Rotation.between(from: Vector, to: Vector) -> Rotation {
  Rotation.about(from.axis_toward(to), from.angle_to(to))
}

// Where a rotation takes the three axes.
data Axes { x: Vector, y: Vector, z: Vector }

fn Rotation.axes(self) -> Axes {
  claim is_square(result)

  // One formula serves for all three, if x, y and z take turns at coming first.
  x = first_axis(@w, @x, @y, @z)
  y = first_axis(@w, @y, @z, @x)
  z = first_axis(@w, @z, @x, @y)
  proof first_axis_is_square(@w, @x, @y, @z)
  proof first_axis_is_square(@w, @y, @z, @x)
  proof first_axis_is_square(@w, @z, @x, @y)
  Axes { x, y: Vector { x: y.z, y: y.x, z: y.y }, z: Vector { x: z.y, y: z.z, z: z.x } }
}

fn first_axis(w: F64, x: F64, y: F64, z: F64) -> Vector {
  Vector { x: w * w + x * x - y * y - z * z, y: 2.0 * (x * y + w * z), z: 2.0 * (x * z - w * y) }
}

fn Axes.locate(self, point: Vector) -> Vector {
  Vector {
    x: @x.x * point.x + @y.x * point.y + @z.x * point.z,
    y: @x.y * point.x + @y.y * point.y + @z.y * point.z,
    z: @x.z * point.x + @y.z * point.y + @z.z * point.z,
  }
}

pub fn Rotation.apply(self, point: Vector) -> Vector { @axes().locate(point) }

// This rotation, followed by `next`.
pub fn Rotation.then(self, next: Rotation) -> Rotation {
  claim never panics
  claim is_product(result, self, next)

  proof product_is_unit(parts(self), parts(next))
  proof scaling_changes_little(product(parts(self), parts(next)))
  normalized(
    next.w * @w - next.x * @x - next.y * @y - next.z * @z,
    next.w * @x + next.x * @w + next.y * @z - next.z * @y,
    next.w * @y - next.x * @z + next.y * @w + next.z * @x,
    next.w * @z + next.x * @y - next.y * @x + next.z * @w,
  )
}

pub fn Rotation.inverse(self) -> Rotation { normalized(@w, -@x, -@y, -@z) }

// Apart from its sign, this is the cosine of half the turn that leads from this to `other`.
pub fn Rotation.dot(self, other: Rotation) -> F64 {
  @w * other.w + @x * other.x + @y * other.y + @z * other.z
}

// The size of the turn that leads from this to `other`.
pub fn Rotation.angle_to(self, other: Rotation) -> F64 {
  step = @inverse().then(other)
  2.0 * Vector { x: step.x, y: step.y, z: step.z }.length().atan2(step.w.abs())
}

// Goes part of the way to `other`, for a `share` from 0 to 1.
pub fn Rotation.toward(self, other: Rotation, share: F64) -> Rotation {
  // A quaternion and its negative are the same rotation, and the nearer is the short way round.
  (keep, add) = (1.0 - share, if @dot(other) < 0.0 { -share } else { share })
  normalized(
    @w * keep + other.w * add,
    @x * keep + other.x * add,
    @y * keep + other.y * add,
    @z * keep + other.z * add,
  )
}

// One step of an animation that slows down as it arrives, and ends exactly at its goal.
pub fn Rotation.eased_toward(self, goal: Rotation, step: F64) -> Rotation {
  if @angle_to(goal) < 0.002 { goal } else { @toward(goal, 1.0 - (-step).exp()) }
}

spec fn is_in_reach(point: Vector) -> Bool {
  point.x.abs() <= 1.01 and point.y.abs() <= 1.01 and point.z.abs() <= 1.01
}

// The axes have length 1, and are at right angles.
spec fn is_square(axes: Axes) -> Bool {
  (x, y, z) = (axes.x, axes.y, axes.z)
  is_in_reach(x)
    and is_in_reach(y)
    and is_in_reach(z)
    and (x.dot(x) - 1.0).abs() <= 1e-12
    and x.dot(y).abs() <= 1e-12
    and (y.dot(y) - 1.0).abs() <= 1e-12
    and y.dot(z).abs() <= 1e-12
    and (z.dot(z) - 1.0).abs() <= 1e-12
    and z.dot(x).abs() <= 1e-12
}

proof fn first_axis_is_square(w: F64, x: F64, y: F64, z: F64) {
  require w.abs() <= 1.01, x.abs() <= 1.01, y.abs() <= 1.01, z.abs() <= 1.01
  require (w * w + x * x + y * y + z * z - 1.0).abs() <= 1e-13

  spec first = first_axis(w, x, y, z)
  spec next = first_axis(w, y, z, x)
  claim (first.dot(first) - 1.0).abs() <= 5e-13
  claim (first.x * next.z + first.y * next.x + first.z * next.y).abs() <= 5e-13
  claim is_in_reach(first)
}

proof fn square_axes_keep_angles(axes: Axes, a: Vector, b: Vector) {
  require is_square(axes), is_in_reach(a), is_in_reach(b)
  claim (axes.locate(a).dot(axes.locate(b)) - a.dot(b)).abs() <= 1e-10
}

// The dot product of two places is the cosine of the distance between them. So no rotation changes
// any distance on the globe, or lifts a place off it.
pub proof fn keeps_size_and_shape(rotation: Rotation, a: Vector, b: Vector) {
  require is_in_reach(a), is_in_reach(b)
  claim (rotation.apply(a).dot(rotation.apply(b)) - a.dot(b)).abs() <= 1e-10

  square_axes_keep_angles(rotation.axes(), a, b)
}

// A mirror keeps distances too, but would turn the third axis the other way.
pub proof fn never_mirrors(rotation: Rotation) {
  spec third = rotation.apply(vector.right).cross(rotation.apply(vector.up))
  claim is_close(third, rotation.apply(vector.front), 1e-10)
}

pub spec fn is_on_globe(point: Vector) -> Bool {
  is_in_reach(point) and (point.dot(point) - 1.0).abs() <= 1e-12
}

// `both` is `first` followed by `next`, but for rounding.
pub spec fn is_product(both: Rotation, first: Rotation, next: Rotation) -> Bool {
  is_rounded(parts(both), product(parts(first), parts(next)))
}

// Moving two poses alike doesn't change how far apart they put a place, or the turn between them.
pub proof fn a_shift_keeps_the_gap(
  a: Rotation,
  b: Rotation,
  shift: Rotation,
  to_a: Rotation,
  to_b: Rotation,
  place: Vector,
) {
  require is_on_globe(place), is_product(to_a, a, shift), is_product(to_b, b, shift)

  spec gap = a.apply(place).dot(b.apply(place))
  claim (to_a.apply(place).dot(to_b.apply(place)) - gap).abs() <= 1e-9
  claim gap.abs() <= 4.0

  turns_twice(to_a, a, shift, place)
  turns_twice(to_b, b, shift, place)
  stays_in_reach_twice(a, shift, place)
  stays_in_reach_twice(b, shift, place)
  keeps_size_and_shape(shift, a.apply(place), b.apply(place))
  close_places_have_close_gaps(
    shift.apply(a.apply(place)),
    shift.apply(b.apply(place)),
    to_a.apply(place),
    to_b.apply(place),
    gap,
  )
}

pub proof fn a_shift_keeps_the_twist(
  a: Rotation,
  b: Rotation,
  shift: Rotation,
  to_a: Rotation,
  to_b: Rotation,
) {
  require is_product(to_a, a, shift), is_product(to_b, b, shift)
  claim (to_a.dot(to_b) - a.dot(b)).abs() <= 1e-9

  rounded_products_keep_dots(parts(a), parts(b), parts(shift), parts(to_a), parts(to_b))
}

// No place is moved by more than the angle of the turn, whose cosine is on the right.
pub proof fn the_twist_limits_every_gap(a: Rotation, b: Rotation, place: Vector) {
  require is_on_globe(place)
  claim a.apply(place).dot(b.apply(place)) >= 2.0 * a.dot(b) * a.dot(b) - 1.0 - 1e-9

  twist_limits_gap(parts(a), parts(b), place)
}
