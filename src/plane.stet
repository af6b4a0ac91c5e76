// A place on an unrolled mug. y grows downward, so angles turn clockwise from the right.
pub data Point { x: F64, y: F64 }

pub const origin = Point { x: 0.0, y: 0.0 }

pub fn Point.moved(self, angle: F64, distance: F64) -> Point {
  Point { x: @x + distance * angle.cos(), y: @y + distance * angle.sin() }
}

pub fn Point.rotated(self, angle: F64) -> Point {
  (sin, cos) = (angle.sin(), angle.cos())
  Point { x: @x * cos - @y * sin, y: @x * sin + @y * cos }
}

pub fn Point.angle_to(self, other: Point) -> F64 { (other.y - @y).atan2(other.x - @x) }

pub fn Point.distance_to(self, other: Point) -> F64 { (other.x - @x).hypot(other.y - @y) }

pub fn whole(coordinate: F64) -> Int {
  coordinate.round_half_ceiling().to_int() else panic("a coordinate isn't a finite number")
}
