// How a flyer holds their body. The physics moves only their middle, and the rest is arranged round
// it, so that the knees or hands are on a bar whenever the physics says that the bar is held.
import ./motion { bar_at, flyer_at }
import ./performance { Performance }
import ./point { Point }
import ./rig { Flyer }

// A pose is measured from the flyer's middle, as if they faced right.
pub data Pose { chest: F64, thighs: F64, shins: F64, near_hand: Point, far_hand: Point }

// How many instants it takes to change from one pose to another.
const change = 12.0

pub fn pose_at(performance: Performance, flyer: Flyer, time: F64) -> Pose {
  release = F64(performance.routine.of(flyer).release)
  arrival = arrival_of(performance, flyer)
  hanging = by_the_knees(offset_of_bar(performance, flyer, flyer, min(time, release)))

  // They reach out before they let go, so the hand is in its place for the whole of the flight.
  arms = hanging.toward(in_flight(flyer), eased(time - release + change))
  legs = hanging.toward(in_flight(flyer), eased(time - release))
  flying = Pose { ..arms, thighs: legs.thighs, shins: legs.shins }
  if not performance.catches(flyer) { return flying.toward(resting, eased(time - arrival)) }

  // The far hand finds the bar first, and the rest of the body follows.
  bar = offset_of_bar(performance, flyer, flyer.partner(), max(time, arrival))
  pivot = mirrored(flyer, Point.of(flyer.partner().pivot()) - flyer_at(performance, flyer, time))
  Pose {
    ..flying.toward(by_the_hands(bar, pivot.angle()), eased(time - arrival)),
    far_hand: flying.far_hand.toward(bar, eased(time - arrival + change)),
  }
}

// A ghost moves its limbs with its flyer, until they catch or land.
pub fn ghost_pose_at(performance: Performance, flyer: Flyer, time: F64) -> Pose {
  pose_at(performance, flyer, min(time, arrival_of(performance, flyer)))
}

fn arrival_of(performance: Performance, flyer: Flyer) -> F64 {
  F64(performance.scenes.count(scene => not scene.has_arrived(flyer)))
}

// Turns a place in a pose into one in the picture, or back.
pub fn mirrored(flyer: Flyer, point: Point) -> Point { Point(point.x * F64(flyer.facing), point.y) }

fn offset_of_bar(performance: Performance, flyer: Flyer, owner: Flyer, time: F64) -> Point {
  mirrored(flyer, bar_at(performance, owner, time) - flyer_at(performance, flyer, time))
}

fn by_the_knees(bar: Point) -> Pose {
  chest = bar.angle() - 180.0
  Pose {
    chest,
    thighs: bar.angle(),
    shins: bar.angle() - 105.0,
    near_hand: Point.polar(80.0, chest + 22.0),
    far_hand: Point.polar(80.0, chest - 22.0),
  }
}

fn in_flight(flyer: Flyer) -> Pose {
  hand = mirrored(flyer, Point.of(flyer.outstretched_hand()))
  Pose {
    // The chest leans away from the hand, to leave room between their heads.
    chest: if flyer == :galla { 14.0 } else { -14.0 },
    thighs: 176.0,
    shins: 152.0,
    near_hand: hand,
    far_hand: Point(-20.0, -55.0),
  }
}

fn by_the_hands(bar: Point, up: F64) -> Pose {
  Pose { chest: up - 12.0, thighs: up + 172.0, shins: up + 150.0, near_hand: bar, far_hand: bar }
}

// In the net they lie with their chin on their hands and their heels in the air.
const resting = Pose {
  chest: 40.0,
  thighs: 182.0,
  shins: 105.0,
  near_hand: Point(58.0, -20.0),
  far_hand: Point(66.0, -16.0),
}

fn Pose.toward(self, other: Pose, share: F64) -> Pose {
  Pose {
    chest: @chest + (other.chest - @chest) * share,
    thighs: @thighs + (other.thighs - @thighs) * share,
    shins: @shins + (other.shins - @shins) * share,
    near_hand: @near_hand.toward(other.near_hand, share),
    far_hand: @far_hand.toward(other.far_hand, share),
  }
}

// How much of a change is done, this many instants after it began.
fn eased(instants: F64) -> F64 {
  share = (instants / change).clamp(0.0, 1.0)
  share * share * (3.0 - 2.0 * share)
}
