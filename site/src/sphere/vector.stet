// A point or a direction in space. A place on the globe is a vector of length 1, where y points to
// the north pole, and z to the place at which latitude and longitude are both zero.
pub data Vector { x: F64 = 0.0, y: F64 = 0.0, z: F64 = 0.0 }
pub Vector is vector

pub const right = Vector { x: 1.0 }
pub const up = Vector { y: 1.0 }
pub const front = Vector { z: 1.0 }

// Angles are in radians, here and everywhere else.
pub fn Vector.at(latitude: F64, longitude: F64) -> Vector {
  Vector {
    x: latitude.cos() * longitude.sin(),
    y: latitude.sin(),
    z: latitude.cos() * longitude.cos(),
  }
}

pub fn Vector.latitude(self) -> F64 { @y.atan2(@x.hypot(@z)) }
pub fn Vector.longitude(self) -> F64 { @x.atan2(@z) }

pub fn Vector.dot(self, other: Vector) -> F64 { @x * other.x + @y * other.y + @z * other.z }

pub fn Vector.cross(self, other: Vector) -> Vector {
  Vector {
    x: @y * other.z - @z * other.y,
    y: @z * other.x - @x * other.z,
    z: @x * other.y - @y * other.x,
  }
}

pub fn Vector.length(self) -> F64 { @dot(self).sqrt() }

// The place on the globe that this points to. Zero points nowhere, and gives `front`.
pub fn Vector.unit(self) -> Vector {
  length = @length()
  if length > 1e-12 { self / length } else { front }
}

// The distance between two places, over the surface.
pub fn Vector.angle_to(self, other: Vector) -> F64 { @cross(other).length().atan2(@dot(other)) }

// How far to turn counterclockwise about this place, to face `to` after facing `from`.
pub fn Vector.turn_between(self, from: Vector, to: Vector) -> F64 {
  @dot(from.cross(to)).atan2(from.dot(to) - @dot(from) * @dot(to))
}

// A place on the way to another that's nearby.
pub fn Vector.toward(self, other: Vector, share: F64) -> Vector {
  (self + (other - self) * share).unit()
}

// One of the directions along the ground at this place.
pub fn Vector.tangent(self) -> Vector {
  (if @y.abs() < 0.9 { up } else { right }).cross(self).unit()
}

// The axis to turn about, to take the shortest way to another place.
pub fn Vector.axis_toward(self, other: Vector) -> Vector {
  axis = @cross(other)

  // Between opposite places, every way is as short as any other.
  if axis.length() > 1e-9 { axis } else { @tangent() }
}

// One step of an animation that slows down as it arrives, and ends exactly at its goal.
pub fn Vector.eased_toward(self, goal: Vector, step: F64) -> Vector {
  if (goal - self).length() < 0.001 { goal } else { @toward(goal, 1.0 - (-step).exp()) }
}
