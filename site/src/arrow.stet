// Where the traveling mosaic has its arrow, for a partner who is beyond the edge.
import ./point { Frame, Point }

// This is where the distance is written. The size is how many times the arrow is enlarged.
pub fn arrow_place(frame: Frame, size: F64, partner: Point) -> Point? {
  if frame.grown(40.0).has(partner) { return none }

  (across, up) = (frame.width / 2.0 - 110.0 * size, frame.height / 4.0)
  partner * min(across / partner.x.abs(), up / partner.y.abs())
}
