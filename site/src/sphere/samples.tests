// Places and rotations for tests to generate.
import ./rotation { Rotation }
import ./vector { Vector, up }

pub type Latitude = Int where -90 <= it <= 90
pub type Degrees = Int where -180 <= it <= 180

pub data Place { latitude: Latitude, longitude: Degrees }
pub data Turn { axis: Place, angle: Degrees }

pub fn place(latitude: Int, longitude: Int) -> Vector {
  Vector.at(F64(latitude).to_radians(), F64(longitude).to_radians())
}

pub fn Place.vector(self) -> Vector { place(@latitude, @longitude) }

pub fn Turn.rotation(self) -> Rotation { Rotation.about(@axis.vector(), F64(@angle).to_radians()) }

pub fn east(degrees: F64) -> Rotation { Rotation.about(up, degrees.to_radians()) }

pub fn is_at(found: Vector, expected: Vector) -> Bool { (found - expected).length() < 1e-8 }
