// Directions on the sky, as unit vectors. z points to the north celestial pole, and x to the
// equinox, where right ascension is zero.

pub data Direction { x: F64, y: F64, z: F64 }

// An angle whose cosine and sine have been worked out, so that it's cheap to turn many directions.
pub data Turn { cos: F64, sin: F64 }

pub fn Turn.of_degrees(degrees: F64) -> Turn {
  radians = degrees.to_radians()
  Turn { cos: radians.cos(), sin: radians.sin() }
}

pub fn Turn.reversed(self) -> Turn { Turn { cos: @cos, sin: -@sin } }

// Takes a right ascension and a declination, or any other longitude and latitude.
pub fn Direction.of_degrees(longitude: F64, latitude: F64) -> Direction {
  around = Turn.of_degrees(longitude)
  up = Turn.of_degrees(latitude)
  Direction { x: up.cos * around.cos, y: up.cos * around.sin, z: up.sin }
}

// Returns the direction of a vector of any length but zero.
pub fn Direction.toward(x: F64, y: F64, z: F64) -> Direction {
  length = (x * x + y * y + z * z).sqrt()
  Direction { x: x / length, y: y / length, z: z / length }
}

// Returns the cosine of the angle between two directions.
pub fn Direction.dot(self, other: Direction) -> F64 { @x * other.x + @y * other.y + @z * other.z }

pub fn Direction.degrees_from(self, other: Direction) -> F64 {
  // Rounding can take the dot product of two unit vectors just past 1.
  @dot(other).clamp(-1.0, 1.0).acos().to_degrees()
}

// Returns the cosine of the latitude.
pub fn Direction.distance_from_axis(self) -> F64 { (@x * @x + @y * @y).sqrt() }

// Increases the longitude.
pub fn Direction.turned_about_z(self, turn: Turn) -> Direction {
  Direction { x: @x * turn.cos - @y * turn.sin, y: @x * turn.sin + @y * turn.cos, z: @z }
}

pub fn Direction.turned_about_x(self, turn: Turn) -> Direction {
  Direction { x: @x, y: @y * turn.cos - @z * turn.sin, z: @y * turn.sin + @z * turn.cos }
}

test "angles are measured across the pole and across zero" {
  near_pole = Direction.of_degrees(10.0, 80.0)
  expect near_pole.degrees_from(Direction.of_degrees(190.0, 80.0)).is_near(20.0, 1e-9)
  near_zero = Direction.of_degrees(359.0, 0.0)
  expect near_zero.degrees_from(Direction.of_degrees(2.0, 0.0)).is_near(3.0, 1e-9)
}

test "a direction is no distance from itself" (longitude: u16, latitude: i8) {
  direction = Direction.of_degrees(F64(longitude), F64(latitude) * 0.7)
  expect direction.degrees_from(direction) < 1e-5
}
