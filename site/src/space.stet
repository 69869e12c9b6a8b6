// The physics counts in micrometers and instants. Whole numbers add up exactly, so a line that it
// finds to be straight is perfectly straight.
part proofs/space

pub const meter = 1_000_000
pub const centimeter = meter / 100
pub const instants_per_second = 50

// A place, a velocity or a push. Places are measured from the middle of the floor, with y upward.
pub data Vector { x: Int = 0, y: Int = 0 }

pub fn Vector.plus(self, other: Vector) -> Vector { Vector { x: @x + other.x, y: @y + other.y } }
pub fn Vector.minus(self, other: Vector) -> Vector { Vector { x: @x - other.x, y: @y - other.y } }
pub fn Vector.dot(self, other: Vector) -> Int { @x * other.x + @y * other.y }
pub fn Vector.length(self) -> Int { (@x * @x + @y * @y).isqrt() }

pub fn Vector.scaled(self, times: Int, over: Int) -> Vector {
  require over > 0

  Vector { x: @x * times / over, y: @y * times / over }
}

// A negative length turns the vector round. Zero has no direction, and is taken to point up.
pub fn Vector.with_length(self, length: Int) -> Vector {
  // Rounding never wipes the result out.
  claim if length.abs() >= 2 { result != Vector {} }
  claim result.x.abs() + result.y.abs() >= length.abs() - 2

  // Nor does it move either part more than a micrometer off the line, or leave a shrunk one too
  // long.
  claim (result.x * @y - result.y * @x).abs() <= @x.abs() + @y.abs()
  claim if length.abs() <= @length() { result.length() <= length.abs() }

  // Only a negative length turns it round.
  claim if length >= 0 { result.x * @x >= 0 and result.y * @y >= 0 }

  own_length = @length()
  if own_length == 0 { return Vector { y: length } }

  proof only_small_parts_round_to_zero(@x, length, own_length)
  proof only_small_parts_round_to_zero(@y, length, own_length)
  proof rounding_loses_little(@x, @y, length, own_length)
  proof scaling_keeps_the_direction(@x, @y, length, own_length)
  proof shrinking_never_overshoots(@x, @y, length, own_length)
  @scaled(length, own_length)
}

pub spec fn square(number: Int) -> Int { number * number }

expect Vector { x: 3, y: -4 }.with_length(10) == Vector { x: 6, y: -8 }
expect Vector { x: 3, y: -4 }.with_length(-5) == Vector { x: -3, y: 4 }
