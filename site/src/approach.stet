// How close something comes to the origin, as it moves steadily from one place to another.
import ./space { Vector, square }

// An exact share of the way.
pub data Share { part: Int, whole: Int } where 0 <= part <= whole and whole > 0

// Both sides are multiplied by the whole, so that nothing is rounded.
pub spec fn is_within(distance: Int, from: Vector, to: Vector, share: Share) -> Bool {
  x = from.x * share.whole + (to.x - from.x) * share.part
  y = from.y * share.whole + (to.y - from.y) * share.part
  distance >= 0 and square(x) + square(y) <= square(distance * share.whole)
}
