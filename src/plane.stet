// A place on an unrolled mug. y grows downward, so angles turn clockwise from the right.
pub data Point { x: F64, y: F64 }

pub const origin = Point { x: 0.0, y: 0.0 }

pub fn Point.moved(self, angle: F64, distance: F64) -> Point {
  Point { x: @x + distance * angle.cos(), y: @y + distance * angle.sin() }
}

pub fn Point.rotated(self, angle: F64) -> Point {
  (sin, cos) = (angle.sin(), angle.cos())
  Point { x: @x * cos - @y * sin, y: @x * sin + @y * cos }
}

pub fn Point.angle_to(self, other: Point) -> F64 { (other.y - @y).atan2(other.x - @x) }

pub fn Point.distance_to(self, other: Point) -> F64 { (other.x - @x).hypot(other.y - @y) }

// The distance to the nearest part of the straight line between two points.
pub fn Point.distance_to_line(self, from: Point, to: Point) -> F64 {
  (dx, dy) = (to.x - from.x, to.y - from.y)
  if dx == 0.0 and dy == 0.0 { return @distance_to(from) }

  share = (((@x - from.x) * dx + (@y - from.y) * dy) / (dx * dx + dy * dy)).clamp(0.0, 1.0)
  @distance_to(Point { x: from.x + share * dx, y: from.y + share * dy })
}

pub fn whole(coordinate: F64) -> Int {
  coordinate.round_half_ceiling().to_int() else panic("a coordinate isn't a finite number")
}
