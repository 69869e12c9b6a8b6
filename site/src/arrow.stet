// Where the traveling mosaic has its arrow, for a partner who is beyond the edge.
import ./motion { Step }
import ./point { Frame, Point }

// At its usual size, the arrow and its words fit in a circle whose center is ahead of the words.
const arrow_radius = 75.0
const center_ahead = 25.0

const half_a_gold_tile = 14.0

// This is where the distance is written. The size is how many times the arrow is enlarged.
pub fn arrow_place(frame: Frame, size: F64, partner: Point, gold: [Step]) -> Point? {
  if frame.grown(40.0).has(partner) { return none }

  (across, up) = (frame.width / 2.0 - 115.0 * size, frame.height / 4.0)
  words = partner * min(across / partner.x.abs(), up / partner.y.abs())
  ahead = center_ahead * size
  center = moved_off(gold, advanced(words, partner, ahead), arrow_radius * size + half_a_gold_tile)
  advanced(center, partner, -ahead)
}

fn advanced(from: Point, goal: Point, distance: F64) -> Point {
  from.toward(goal, distance / (goal - from).length())
}

// Moves a point sideways from a straight row of tiles, just enough to leave this much room.
fn moved_off(row: [Step], point: Point, room: F64) -> Point {
  start = row.first()?.from else return point
  line = row[row.size - 1].to - start
  along = line * (1.0 / line.length())
  sideways = Point(along.y, -along.x)
  (x, y) = ((point - start).dot(along), (point - start).dot(sideways))
  past_the_end = x - x.clamp(0.0, line.length())
  if past_the_end.hypot(y) >= room { return point }

  point + sideways * ((room * room - past_the_end * past_the_end).sqrt().copysign(y) - y)
}
