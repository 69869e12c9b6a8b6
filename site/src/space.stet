// The physics counts in micrometers and instants. Whole numbers add up exactly, so a line that it
// finds to be straight is perfectly straight.

pub const meter = 1_000_000
pub const centimeter = meter / 100
pub const instants_per_second = 50

// A place, a velocity or a push. Places are measured from the middle of the floor, with y upward.
pub data Vector { x: Int = 0, y: Int = 0 }

pub fn Vector.plus(self, other: Vector) -> Vector { Vector { x: @x + other.x, y: @y + other.y } }
pub fn Vector.minus(self, other: Vector) -> Vector { Vector { x: @x - other.x, y: @y - other.y } }
pub fn Vector.length(self) -> Int { (@x * @x + @y * @y).isqrt() }

pub fn Vector.scaled(self, times: Int, over: Int) -> Vector {
  require over > 0

  Vector { x: @x * times / over, y: @y * times / over }
}

// A negative length turns the vector round. Zero has no direction, and is taken to point up.
pub fn Vector.with_length(self, length: Int) -> Vector {
  // Rounding never wipes the result out.
  claim if length.abs() >= 2 { result != Vector {} }

  // Nor does it move either part more than a micrometer off the line, or leave a shrunk one too
  // long.
  claim (result.x * @y - result.y * @x).abs() <= @x.abs() + @y.abs()
  claim if length.abs() <= @length() { result.length() <= length.abs() }

  own_length = @length()
  if own_length == 0 { return Vector { y: length } }

  proof only_small_parts_round_to_zero(@x, length, own_length)
  proof only_small_parts_round_to_zero(@y, length, own_length)
  proof scaling_keeps_the_direction(@x, @y, length, own_length)
  proof shrinking_never_overshoots(@x, @y, length, own_length)
  @scaled(length, own_length)
}

proof fn only_small_parts_round_to_zero(part: Int, times: Int, whole: Int) {
  require whole > 0
  claim if times.abs() >= 2 and part * times / whole == 0 { 4 * part * part < whole * whole }
}

proof fn scaling_keeps_the_direction(x: Int, y: Int, times: Int, whole: Int) {
  require whole > 0

  spec turn = x * times / whole * y - y * times / whole * x
  claim turn.abs() <= x.abs() + y.abs()

  // All that turns it is what the two divisions leave over.
  spec lost_x = x * times - x * times / whole * whole
  spec lost_y = y * times - y * times / whole * whole
  prove lost_x.abs() < whole and lost_y.abs() < whole
  prove turn * whole == lost_y * x - lost_x * y
  prove (lost_y * x).abs() <= whole * x.abs()
  prove (lost_x * y).abs() <= whole * y.abs()
  prove turn.abs() * whole <= (x.abs() + y.abs()) * whole
}

proof fn shrinking_never_overshoots(x: Int, y: Int, times: Int, whole: Int) {
  require whole > 0 and square(x) + square(y) < square(whole + 1)

  spec shrunk = square(x * times / whole) + square(y * times / whole)
  claim if times.abs() <= whole { shrunk < square(times.abs() + 1) }

  if times == 0 or times.abs() > whole { return }

  division_rounds_inward(x * times, whole)
  division_rounds_inward(y * times, whole)
  prove shrunk * square(whole) <= (square(x) + square(y)) * square(times)
  prove (square(x) + square(y)) * square(times) < square(whole + 1) * square(times)
  prove square((whole + 1) * times.abs()) <= square(whole * (times.abs() + 1))
  prove shrunk * square(whole) < square(times.abs() + 1) * square(whole)
}

proof fn division_rounds_inward(number: Int, whole: Int) {
  require whole > 0
  claim square(number / whole * whole) <= square(number)
}

spec fn square(number: Int) -> Int { number * number }

expect Vector { x: 3, y: -4 }.with_length(10) == Vector { x: 6, y: -8 }
expect Vector { x: 3, y: -4 }.with_length(-5) == Vector { x: -3, y: 4 }
