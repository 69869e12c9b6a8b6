// The pictures are measured in centimeters, with y downward as SVG has it.
import ./space { Vector, centimeter }

pub data Point { x: F64 = 0.0, y: F64 = 0.0 }
pub Point is vector

pub fn Point.new(x: F64, y: F64) -> Point { Point { x, y } }

pub fn Point.of(place: Vector) -> Point {
  Point(F64(place.x) / F64(centimeter), F64(-place.y) / F64(centimeter))
}

// Angles are in degrees, counterclockwise from the right as they appear on the screen.
pub fn Point.polar(length: F64, angle: F64) -> Point {
  Point(length * angle.to_radians().cos(), -length * angle.to_radians().sin())
}

pub fn Point.angle(self) -> F64 { (-@y).atan2(@x).to_degrees() }
pub fn Point.length(self) -> F64 { @x.hypot(@y) }
pub fn Point.turned(self, angle: F64) -> Point { Point.polar(@length(), @angle() + angle) }
pub fn Point.dot(self, other: Point) -> F64 { @x * other.x + @y * other.y }
pub fn Point.toward(self, other: Point, share: F64) -> Point { self + (other - self) * share }

// How far along a line its nearest place to this point is, from 0 to 1.
pub fn Point.share_along(self, from: Point, to: Point) -> F64 {
  if to == from { return 0.0 }

  along = to - from
  ((self - from).dot(along) / along.dot(along)).clamp(0.0, 1.0)
}

pub fn Point.distance_to_line(self, from: Point, to: Point) -> F64 {
  (self - from.toward(to, @share_along(from, to))).length()
}

// As it's written in an SVG path.
pub fn Point.rounded(self) -> Text { "{@x.round_to(1)},{@y.round_to(1)}" }

// The part of the world that a mosaic shows.
pub data Frame { left: F64, top: F64, width: F64, height: F64 }

pub fn Frame.view_box(self) -> Text { "{@left} {@top} {@width} {@height}" }

pub fn Frame.has(self, point: Point) -> Bool {
  @left <= point.x <= @left + @width and @top <= point.y <= @top + @height
}

pub fn Frame.grown(self, margin: F64) -> Frame {
  Frame {
    left: @left - margin,
    top: @top - margin,
    width: @width + 2.0 * margin,
    height: @height + 2.0 * margin,
  }
}

pub fn Frame.magnified(self, times: F64, center: Point) -> Frame {
  (width, height) = (@width / times, @height / times)
  Frame { left: center.x - width / 2.0, top: center.y - height / 2.0, width, height }
}

// The point that's these shares of the way across and down.
pub fn Frame.point_at(self, across: F64, down: F64) -> Point {
  Point(@left + across * @width, @top + down * @height)
}

expect Point.of(Vector { x: 1_500_000, y: 2_000_000 }) == Point(150.0, -200.0)
expect Point(0.0, 8.0).toward(Point(4.0, 0.0), 0.25) == Point(1.0, 6.0)
