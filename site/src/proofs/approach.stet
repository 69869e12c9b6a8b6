// Why no share of the way is closer than the one that's found. The square of the distance is a
// parabola in the share, and the clamped part is as near to its lowest point as a share can be.
part of approach

// How far the square of the distance has fallen, times the square of the share's whole.
spec fn fall(toward: Int, step_squared: Int, share: Share) -> Int {
  2 * toward * share.part * share.whole - step_squared * square(share.part)
}

proof fn within_by_its_fall(
  distance: Int,
  from: Vector,
  to: Vector,
  toward: Int,
  step_squared: Int,
  share: Share,
) {
  require toward == -(from.x * (to.x - from.x) + from.y * (to.y - from.y))
  require step_squared == square(to.x - from.x) + square(to.y - from.y)

  spec needed = square(from.x) + square(from.y) - square(distance)
  claim is_within(distance, from, to, share)
    == (distance >= 0 and fall(toward, step_squared, share) >= needed * square(share.whole))
}

proof fn falls_that_far(needed: Int, toward: Int, step_squared: Int, best: Share) {
  require step_squared >= 0 and (step_squared > 0 or toward == 0)
  require best.whole == max(step_squared, 1) and best.part == toward.clamp(0, best.whole)
  require needed * best.whole <= best.part * (2 * toward - best.part)
  claim fall(toward, step_squared, best) >= needed * square(best.whole)
}

proof fn falls_no_farther(needed: Int, toward: Int, step_squared: Int, best: Share, other: Share) {
  require step_squared >= 0 and (step_squared > 0 or toward == 0)
  require best.whole == max(step_squared, 1) and best.part == toward.clamp(0, best.whole)
  require needed * best.whole > best.part * (2 * toward - best.part)
  claim fall(toward, step_squared, other) < needed * square(other.whole)

  if step_squared == 0 { return }

  nearer_is_lower(toward * other.whole, best.part * other.whole, other.part * best.whole)
  prove best.whole * fall(toward, step_squared, other)
    <= best.part * (2 * toward - best.part) * square(other.whole)
  prove best.part * (2 * toward - best.part) * square(other.whole)
    < best.whole * needed * square(other.whole)
}

proof fn nearer_is_lower(lowest: Int, near: Int, far: Int) {
  require lowest <= near <= far or far <= near <= lowest
  claim far * (2 * lowest - far) <= near * (2 * lowest - near)
}
