// The pictures are measured in centimeters, with y downward as SVG has it.
import ./space { Vector, centimeter }

pub data Point { x: F64 = 0.0, y: F64 = 0.0 }
pub Point is vector

pub fn Point.new(x: F64, y: F64) -> Point { Point { x, y } }

pub fn Point.of(place: Vector) -> Point {
  Point(F64(place.x) / F64(centimeter), F64(-place.y) / F64(centimeter))
}

pub fn Point.length(self) -> F64 { @x.hypot(@y) }
pub fn Point.dot(self, other: Point) -> F64 { @x * other.x + @y * other.y }
pub fn Point.toward(self, other: Point, share: F64) -> Point { self + (other - self) * share }

// The part of the world that a mosaic shows.
pub data Frame { left: F64, top: F64, width: F64, height: F64 }

pub fn Frame.view_box(self) -> Text { "{@left} {@top} {@width} {@height}" }

// The point that's these shares of the way across and down.
pub fn Frame.point_at(self, across: F64, down: F64) -> Point {
  Point(@left + across * @width, @top + down * @height)
}

expect Point.of(Vector { x: 1_500_000, y: 2_000_000 }) == Point(150.0, -200.0)
expect Point(0.0, 8.0).toward(Point(4.0, 0.0), 0.25) == Point(1.0, 6.0)
