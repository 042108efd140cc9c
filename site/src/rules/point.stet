// Places on the cloth. They're whole numbers, so that combing can be undone with no rounding error.
import json { Json }

pub const hoop_radius = 10_000

// The middle of the hoop is (0, 0), and y grows downward.
pub data Point is Json { x: Int = 0, y: Int = 0 }

pub fn Point.squared_distance(self, other: Point) -> Int {
  (dx, dy) = (@x - other.x, @y - other.y)
  dx * dx + dy * dy
}

pub fn Point.distance(self, other: Point) -> F64 { F64(@squared_distance(other)).sqrt() }

pub fn Point.is_within(self, distance: Int, other: Point) -> Bool {
  @squared_distance(other) <= distance * distance
}

pub fn Point.is_in_hoop(self) -> Bool {
  -hoop_radius <= min(@x, @y) and max(@x, @y) <= hoop_radius and @is_within(hoop_radius, Point {})
}

// The angle is in radians, clockwise from the right.
pub fn Point.toward(self, angle: F64, distance: F64) -> Point {
  Point { x: @x + nearest(angle.cos() * distance), y: @y + nearest(angle.sin() * distance) }
}

pub fn Point.bearing(self, to: Point) -> F64 { F64(to.y - @y).atan2(F64(to.x - @x)) }

pub fn nearest(number: F64) -> Int { number.round().to_int() else panic("not a finite number") }
