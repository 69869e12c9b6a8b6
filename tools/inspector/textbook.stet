// A second account of README.md's rules, in angles, meters and seconds, to set beside the page's.
// It takes none of its physics or its measurements from the page, so that a slip can't change both.
import /site/src/rig { Flyer, Part }

const gravity = 9.81
const instant = 0.02
const pivot_height = 10.5
const net_height = 2.0
pub const reach = 0.9

// Even the longest performance is over by this instant.
const last_instant = 300

pub data Spot { x: F64, y: F64 }
pub Spot is vector

fn Spot.dot(self, other: Spot) -> F64 { @x * other.x + @y * other.y }

pub fn Spot.is_within(self, distance: F64, other: Spot) -> Bool {
  (@x - other.x).powi(2) + (@y - other.y).powi(2) <= distance * distance
}

// Where a flyer and their own bar are at one instant. They have let go if there's a flight, which
// is their velocity in the air.
pub data Snapshot { flyer: Spot, bar: Spot, flight: Spot? = none }

// Where the flyer would be, this many instants later, if gravity were switched off now.
pub fn Snapshot.ghost(self, instants: Int) -> Spot? {
  @flyer + (try @flight) * (F64(instants) * instant)
}

// The angle is in radians, to the right of straight down.
type Pendulum { pivot_x: F64, length: F64, angle: F64, spin: F64 = 0.0 }

fn Pendulum.spot(self) -> Spot {
  Spot { x: @pivot_x + @length * @angle.sin(), y: pivot_height - @length * @angle.cos() }
}

fn Pendulum.velocity(self) -> Spot {
  Spot { x: @angle.cos(), y: @angle.sin() } * (@length * @spin)
}

fn Pendulum.acceleration(self) -> F64 { -gravity / @length * @angle.sin() }

fn Pendulum.swung(self, seconds: F64) -> Pendulum {
  steps = (seconds * 1000.0).round().to_int_clamped(low: 1)
  step = seconds / F64(steps)
  var later = self
  for _ in 0..steps {
    later.angle += later.spin * step / 2.0
    later.spin += later.acceleration() * step
    later.angle += later.spin * step / 2.0
  }

  later
}

// Where the bob is, this long after its string is cut.
fn Pendulum.flung(self, seconds: F64) -> Spot {
  @spot() + @velocity() * seconds - Spot { x: 0.0, y: gravity * seconds * seconds / 2.0 }
}

// What one flyer and their bar would do at each instant, with no partner and no net. The page's
// first step from rest is a whole instant's fall, so its places are half an instant ahead of its
// cues.
pub fn solo(flyer: Flyer, part: Part) -> List<Snapshot> {
  (pivot_x, rope) = if flyer == :galla { (-6.6, 5.3) } else { (6.6, 5.9) }
  angle = ((pivot_height - F64(part.height) / 10.0) / (rope + reach)).acos().copysign(pivot_x)
  perched = Pendulum { pivot_x, length: rope + reach, angle }
  var body = perched.swung(instant / 2.0)
  var bar = Pendulum { pivot_x, length: rope, angle: body.angle }
  var snapshots = List<Snapshot>()
  for _ in 0..part.release {
    snapshots.push(Snapshot { flyer: body.spot(), bar: bar.spot() })
    limbs = bar.spot() - body.spot()
    body = body.swung(instant)
    aim = body.spot() + limbs * 0.8
    next_angle = (aim.x - pivot_x).atan2(pivot_height - aim.y)
    bar = Pendulum { ..bar, angle: next_angle, spin: (next_angle - bar.angle) / instant }
  }

  // The bar is checked on the cue, and gravity has had half an instant at it since.
  bar.spin = bar.spin / 3.0 + bar.acceleration() * instant / 2.0
  on_cue = perched.swung(F64(part.release) * instant)
  for since in 0..=last_instant - part.release {
    seconds = (F64(since) + 0.5) * instant
    flight = on_cue.velocity() - Spot { x: 0.0, y: gravity * seconds }
    snapshots.push(Snapshot { flyer: on_cue.flung(seconds), bar: bar.spot(), flight })
    bar = bar.swung(instant)
  }

  snapshots
}

// The instant when a flyer whose arms are this long catches their partner's bar, if they do.
pub fn catch_instant(own: [Snapshot], partners: [Snapshot], arms: F64) -> Int? {
  for now in 0..=last_instant {
    if own[now].flyer.y <= net_height { return none }
    is_free = own[now].flight is not none and partners[now].flight is not none
    if is_free and own[now].flyer.is_within(arms, partners[now].bar) { return now }
  }

  panic("a flight never came down")
}

// How much longer a flyer's arms would have had to be, to catch at their best chance. A chance
// comes after they let go, once their partner has, and while they're over this far above the net.
pub fn least_shortfall(own: [Snapshot], partners: [Snapshot], clearance: F64) -> F64 {
  var least = F64.infinity()
  for now in 1..=last_instant {
    if own[now].flyer.y <= net_height + clearance { break }
    if own[now - 1].flight is none or partners[now].flight is none { continue }
    least = min(least, shortfall(own, partners, now))
  }

  least
}

pub fn shortfall(own: [Snapshot], partners: [Snapshot], now: Int) -> F64 {
  to_the_bar = partners[now].bar - own[now].flyer
  to_the_bar.dot(to_the_bar).sqrt() - reach
}

// The least distance between their hands at any time from this instant to the next.
pub fn least_gap(galla: [Snapshot], teo: [Snapshot], now: Int) -> F64 {
  // Each reaches 75 cm ahead. She reaches 40 cm down, and he 40 cm up.
  from = teo[now].flyer - galla[now].flyer + Spot { x: -1.5, y: 0.8 }
  along = (teo[now + 1].flyer - teo[now].flyer) - (galla[now + 1].flyer - galla[now].flyer)
  nearest = from + along * (-from.dot(along) / along.dot(along)).clamp(0.0, 1.0)
  nearest.dot(nearest).sqrt()
}
