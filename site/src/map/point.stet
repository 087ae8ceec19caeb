import ../rules/line { End }
import ../rules/plane { Coordinate, Dot }

// A place in the picture, or a step from one place to another. The rules never use these. One that
// stands for a place is often named `spot`.
pub data Point { x: F64 = 0.0, y: F64 = 0.0 }
pub Point is vector

pub fn of_dot(dot: Dot) -> Point { Point { x: F64(dot.x), y: F64(dot.y) } }

pub fn of_end(end: End) -> Point { Point { x: F64(end.x), y: F64(end.y) } }

pub fn polar(length: F64, degrees: F64) -> Point { Point { x: length }.turned(degrees) }

// The nearest coordinates that a dot or an end can have.
pub fn Point.coordinates(self) -> (Coordinate, Coordinate) {
  (@x.round().to_int_clamped(-500, 500), @y.round().to_int_clamped(-500, 500))
}

pub fn Point.length(self) -> F64 { (@x * @x + @y * @y).sqrt() }

// How far it goes in the direction of a step that's one unit long.
pub fn Point.along(self, unit: Point) -> F64 { @x * unit.x + @y * unit.y }

pub fn Point.limited_to(self, length: F64) -> Point {
  if @length() <= length { self } else { self * (length / @length()) }
}

// Turns it clockwise about the origin.
pub fn Point.turned(self, degrees: F64) -> Point {
  (sin, cos) = (degrees.to_radians().sin(), degrees.to_radians().cos())
  Point { x: @x * cos - @y * sin, y: @x * sin + @y * cos }
}
