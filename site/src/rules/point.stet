import json { Json }

// A place or an offset in a plane, with y pointing down.
pub data Point { x: F64 = 0.0, y: F64 = 0.0 }
pub Point is vector
pub Point is Json

pub fn Point.new(x: F64, y: F64) -> Point { Point { x, y } }

// The offset of length 1 at an angle, which is in radians.
pub fn Point.toward(angle: F64) -> Point { Point(angle.cos(), angle.sin()) }

pub fn Point.length(self) -> F64 { (@x * @x + @y * @y).sqrt() }
pub fn Point.angle(self) -> F64 { @y.atan2(@x) }
pub fn Point.distance_to(self, other: Point) -> F64 { (other - self).length() }

pub fn Point.limited_to(self, length: F64) -> Point {
  if @length() <= length { self } else { self * (length / @length()) }
}

expect Point(1, 1).distance_to(Point(4, 5)) == 5.0
expect Point(6, 8).limited_to(5) == Point(3, 4) and Point(0, 0).limited_to(5) == Point(0, 0)
