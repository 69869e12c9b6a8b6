// How close something comes to the origin, as it moves steadily from one place to another.
import ./space { Vector, square }

part proofs/approach

// An exact share of the way.
pub data Share { part: Int, whole: Int } where 0 <= part <= whole and whole > 0

// The gap is rounded up to a whole micrometer, so it's within a limit just if the true one is.
pub data Approach { share: Share, gap: Int }

pub fn closest_approach(from: Vector, to: Vector) -> Approach {
  claim is_within(result.gap, from, to, result.share)
  claim every less in 0..result.gap {
    every share: Share { not is_within(less, from, to, share) }
  }

  // It's closest at the foot of the perpendicular, or else at the end that's nearer to that.
  step = to.minus(from)
  (toward, whole) = (-from.dot(step), max(step.dot(step), 1))
  part = toward.clamp(0, whole)

  // How far the square of the distance has fallen by then.
  closed = Int(i128(part) * (2 * toward - part) / whole)
  (share, gap) = (Share { part, whole }, root_rounded_up(from.dot(from) - closed))

  spec start = from.dot(from)
  proof within_by_its_fall(gap, from, to, toward, step.dot(step), share)
  proof falls_that_far(start - square(gap), toward, step.dot(step), share)
  prove every less in 0..gap {
    every other: Share { not is_within(less, from, to, other) }
  } by {
    prove start - square(less) > closed

    // So a smaller gap would need the square to fall farther than it ever does.
    within_by_its_fall(less, from, to, toward, step.dot(step), other)
    falls_no_farther(start - square(less), toward, step.dot(step), share, other)
  }

  Approach { share, gap }
}

pub fn root_rounded_up(number: Int) -> Int {
  if number == 0 { 0 } else { (number - 1).isqrt() + 1 }
}

// Both sides are multiplied by the whole, so that nothing is rounded.
pub spec fn is_within(distance: Int, from: Vector, to: Vector, share: Share) -> Bool {
  x = from.x * share.whole + (to.x - from.x) * share.part
  y = from.y * share.whole + (to.y - from.y) * share.part
  distance >= 0 and square(x) + square(y) <= square(distance * share.whole)
}

expect closest_approach(Vector { x: -3, y: 5 }, Vector { x: 4, y: 5 })
  == Approach { share: Share { part: 21, whole: 49 }, gap: 5 }

expect closest_approach(Vector { x: 2 }, Vector { y: 2 }).gap == 2
expect closest_approach(Vector { x: 3, y: 4 }, Vector { x: 3, y: 4 }).gap == 5
