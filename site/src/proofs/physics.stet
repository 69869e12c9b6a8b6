// Why two ropes that give the same push have to be nearly parallel.
part of physics

pub proof fn only_parallel_ropes_push_alike(push: Vector, a: Vector, b: Vector) {
  claim if is_firmly_along(push, a.x, a.y) and is_firmly_along(push, b.x, b.y) {
    are_nearly_parallel(a, b)
  }

  if not is_firmly_along(push, a.x, a.y) or not is_firmly_along(push, b.x, b.y) { return }

  spec spread = a.x * b.y - a.y * b.x
  spec off_a = push.x * a.y - push.y * a.x
  spec off_b = push.x * b.y - push.y * b.x
  spec size_a = a.x.abs() + a.y.abs()
  spec size_b = b.x.abs() + b.y.abs()
  bound_by_parts(spread, push.x, off_a, off_b, a.x, b.x, size_a, size_b)
  bound_by_parts(spread, push.y, off_a, off_b, a.y, b.y, size_a, size_b)

  // This is the whole argument. What follows only turns sizes along the axes into true lengths.
  prove 80 * spread.abs() <= size_a * size_b
  products_keep_order(80 * spread.abs(), size_a * size_b, 80 * spread.abs(), size_a * size_b)
  prove square(80 * spread) <= square(size_a) * square(size_b)
  products_keep_order(
    square(size_a),
    2 * (square(a.x) + square(a.y)),
    square(size_b),
    2 * (square(b.x) + square(b.y)),
  )
}

proof fn bound_by_parts(
  spread: Int,
  push: Int,
  off_a: Int,
  off_b: Int,
  a: Int,
  b: Int,
  size_a: Int,
  size_b: Int,
) {
  require spread * push == off_b * a - off_a * b and off_a.abs() <= size_a and off_b.abs() <= size_b
  claim spread.abs() * push.abs() <= size_b * a.abs() + size_a * b.abs()
}

proof fn products_keep_order(a: Int, above_a: Int, b: Int, above_b: Int) {
  require 0 <= a <= above_a and 0 <= b <= above_b
  claim a * b <= above_a * above_b
}
