// Lays a flyer out in tiles, with their middle at the origin and facing right.
import ./point { Point }
import ./pose { Pose }
import ./rig { Flyer }
import ./tiles { Layer, Stone, Tile, square_tile }

const arm_length = 64.0

// The dark stroke along the edges of a flyer's tiles. Half of it lies outside them.
pub const outline_width = 9.0

pub fn figure(flyer: Flyer, pose: Pose) -> List<Layer> {
  (costume, tights) = if flyer == :galla {
    (Stone.coral, Stone.ivory)
  } else {
    (Stone.ivory, Stone.turquoise)
  }

  shoulder = Point.polar(26.0, pose.chest)
  [
    arm(shoulder, pose.far_hand) + leg(pose.thighs + 4.0, pose.shins + 24.0, tights),
    leg(pose.thighs, pose.shins, tights),
    torso(flyer, pose, costume),
    arm(shoulder, pose.near_hand),
    head(flyer, pose.chest),
  ]
}

// A row with a tile of each of these widths.
fn strip(from: Point, to: Point, widths: [F64], stone: Stone) -> List<Tile> {
  step = (to - from) * (1.0 / F64(widths.size))
  List.filled_by(widths.size, i => {
    Tile { from: from + step * F64(i), to: from + step * F64(i + 1), width: widths[i], stone }
  })
}

// Galla's costume flares into a skirt.
fn torso(flyer: Flyer, pose: Pose, costume: Stone) -> List<Tile> {
  hips = if flyer == :galla { [29.0, 40.0, 52.0] } else { [29.0, 30.0, 29.0] }
  strip(Point {}, Point.polar(36.0, pose.chest), [29.0, 34.0, 30.0], costume)
    + strip(
      Point {},
      Point.polar(40.0, pose.thighs),
      hips,
      if flyer == :galla { costume } else { :turquoise },
    )
    + strip(Point.polar(5.0, pose.thighs), Point.polar(5.0, pose.chest), [29.0], :porphyry)
}

// The knee is as far from the middle as a bar that's held.
fn leg(thighs: F64, shins: F64, tights: Stone) -> List<Tile> {
  knee = Point.polar(90.0, thighs)
  ankle = knee + Point.polar(42.0, shins)
  strip(Point.polar(36.0, thighs), knee, [25.0, 22.0, 19.0], tights)
    + strip(knee, ankle, [18.0, 16.0, 12.0], tights)
    + strip(ankle, ankle + Point.polar(19.0, shins + 15.0), [10.0], :coral)
}

// The elbow bends as far as it has to, for the palm to be on the hand's place.
fn arm(shoulder: Point, hand: Point) -> List<Tile> {
  span = hand - shoulder
  bend = max(arm_length * arm_length - span.dot(span), 0.0).sqrt() / 2.0
  elbow = shoulder.toward(hand, 0.5) + Point.polar(bend, span.angle() - 90.0)
  fingers = Point.polar(8.0, (hand - elbow).angle())
  strip(shoulder, elbow, [15.0, 14.0], :skin)
    + strip(elbow, hand - fingers, [13.0, 11.0], :skin)
    + strip(hand - fingers, hand + fingers, [14.0], :skin)
}

// A head in profile. Thirty years have turned her bun and his beard silver.
fn head(flyer: Flyer, chest: F64) -> List<Tile> {
  bun = square_tile(Point(-25.0, -19.0), 17.0, :silver)
  beard = Tile { from: Point(-4.0, 16.0), to: Point(18.0, 16.0), width: 13.0, stone: :silver }
  upright: List<Tile> = [
    square_tile(Point(17.0, 2.0), 8.0, :skin),
    square_tile(Point(1.0, 1.0), 30.0, :skin),
    Tile { from: Point(15.0, -16.0), to: Point(-8.0, -17.0), width: 10.0, stone: :silver },
    Tile { from: Point(-7.0, -19.0), to: Point(-16.0, -8.0), width: 12.0, stone: :silver },
    Tile { from: Point(-15.0, -10.0), to: Point(-12.0, 8.0), width: 12.0, stone: :silver },
    if flyer == :galla { bun } else { beard },
    square_tile(Point(8.0, -3.0), 5.0, :night),
  ]

  // A flyer who is level lifts their chin to look ahead.
  tilt = chest - 90.0 + 80.0 * max(chest.to_radians().cos(), 0.0)
  center = Point.polar(54.0, chest + 8.0)
  upright.map(tile => Tile {
    ..tile,
    from: center + tile.from.turned(tilt),
    to: center + tile.to.turned(tilt),
  })
}
