// A place or a movement on the lawn, with y pointing down.
pub data Vector { x: F64 = 0.0, y: F64 = 0.0 }
pub Vector is vector

// One unit along a compass bearing, where 0 degrees is up and 90 is right.
pub fn heading(bearing: F64) -> Vector {
  Vector { x: bearing.to_radians().sin(), y: -bearing.to_radians().cos() }
}

pub fn Vector.bearing(self) -> F64 { @x.atan2(-@y).to_degrees().floor_mod(360.0) }
pub fn Vector.along(self, other: Vector) -> F64 { @x * other.x + @y * other.y }
pub fn Vector.length(self) -> F64 { @along(self).sqrt() }
pub fn Vector.distance_to(self, other: Vector) -> F64 { (other - self).length() }
pub fn Vector.turned_right(self) -> Vector { Vector { x: -@y, y: @x } }

// A vector of zero has no direction, and stays zero.
pub fn Vector.unit(self) -> Vector {
  if @length() == 0.0 { self } else { self / @length() }
}

// The point on the line between `from` and `to` that's nearest to this one.
pub fn Vector.nearest_on(self, from: Vector, to: Vector) -> Vector {
  direction = (to - from).unit()
  from + direction * (self - from).along(direction).clamp(0.0, from.distance_to(to))
}
