// What rounding can do to a vector that's given a new length.
part of space

proof fn only_small_parts_round_to_zero(part: Int, times: Int, whole: Int) {
  require whole > 0
  claim if times.abs() >= 2 and part * times / whole == 0 { 4 * part * part < whole * whole }
}

proof fn rounding_loses_little(x: Int, y: Int, times: Int, whole: Int) {
  require whole > 0 and square(whole) <= square(x) + square(y)

  spec total = (x * times / whole).abs() + (y * times / whole).abs()
  claim total >= times.abs() - 2

  prove whole <= x.abs() + y.abs()

  // Each division loses less than one.
  prove ((x * times / whole).abs() + 1) * whole >= x.abs() * times.abs()
  prove ((y * times / whole).abs() + 1) * whole >= y.abs() * times.abs()
}

proof fn scaling_keeps_the_direction(x: Int, y: Int, times: Int, whole: Int) {
  require whole > 0

  spec turn = x * times / whole * y - y * times / whole * x
  claim turn.abs() <= x.abs() + y.abs()

  spec lost_x = x * times - x * times / whole * whole
  spec lost_y = y * times - y * times / whole * whole

  // All that turns it is what the two divisions leave over.
  prove turn * whole == lost_y * x - lost_x * y
  prove (lost_y * x).abs() <= whole * x.abs()
  prove (lost_x * y).abs() <= whole * y.abs()
}

proof fn shrinking_never_overshoots(x: Int, y: Int, times: Int, whole: Int) {
  require whole > 0 and square(x) + square(y) < square(whole + 1)

  spec shrunk = square(x * times / whole) + square(y * times / whole)
  claim if times.abs() <= whole { shrunk < square(times.abs() + 1) }

  if times == 0 or times.abs() > whole { return }

  division_rounds_inward(x * times, whole)
  division_rounds_inward(y * times, whole)
  prove (square(x) + square(y)) * square(times) < square(whole + 1) * square(times)
  prove square((whole + 1) * times.abs()) <= square(whole * (times.abs() + 1))
  prove shrunk * square(whole) < square(times.abs() + 1) * square(whole)
}

proof fn division_rounds_inward(number: Int, whole: Int) {
  require whole > 0
  claim square(number / whole * whole) <= square(number)
}
