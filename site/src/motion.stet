// Reads a performance for the pictures. A time is in instants, and may fall between two of them.
import ./ghosts { Ghosts }
import ./performance { Performance }
import ./point { Point }
import ./rig { Flyer }
import ./scene { Scene }
import ./space { Vector }

pub fn instant_at(performance: Performance, time: F64) -> Int {
  time.floor().to_int_clamped(0, performance.last_instant())
}

pub fn flyer_at(performance: Performance, flyer: Flyer, time: F64) -> Point {
  between_scenes(performance, time, scene => scene.place(flyer))
}

pub fn bar_at(performance: Performance, owner: Flyer, time: F64) -> Point {
  between_scenes(performance, time, scene => scene.bars.of(owner).at)
}

pub fn ghost_at(performance: Performance, ghosts: Ghosts, flyer: Flyer, time: F64) -> Point {
  between_scenes(performance, time, scene => ghosts.place(flyer, scene.instant))
}

// Where a flyer's ghost sees the other ghost.
pub fn ghost_seen_at(performance: Performance, ghosts: Ghosts, viewer: Flyer, time: F64) -> Point {
  between_scenes(performance, time, scene => ghosts.sighting(viewer, scene.instant))
}

fn between_scenes(performance: Performance, time: F64, place: fn(Scene) -> Vector) -> Point {
  from = place(performance.scenes[instant_at(performance, time)])
  to = place(performance.scenes[instant_at(performance, time + 1.0)])
  Point.of(from).toward(Point.of(to), time - time.floor())
}

// If they're never in the air together, it's the moment when the second lets go.
pub fn moment_they_pass(performance: Performance) -> F64 {
  performance.closest_pass()?.time() else F64(performance.second_release())
}

// How fast the clock runs in slow motion. It does all of its slowing down and speeding up outside
// the shared flight, so that a steady pace still looks steady.
pub fn slow_motion_rate(shared_instants: [Int], time: F64) -> F64 {
  first = shared_instants.first() else return 1.0
  outside = max(F64(first) - time, time - F64(first + shared_instants.size))
  0.2 + 0.8 * (outside / 25.0).clamp(0.0, 1.0)
}

// Gold is for an instant when both fly, thin gold for the rest of a flyer's arc, and pewter for any
// other instant. A tile that's only there to be pressed and dragged along is undrawn.
pub type Metal = gold | thin_gold | pewter | undrawn

// One tile of a trail, which reaches from where someone is at an instant to where they are next.
pub data Step { key instant: Int, from: Point, to: Point, metal: Metal }

// The path that the audience sees a flyer take.
pub fn arc(performance: Performance, flyer: Flyer) -> List<Step> {
  claim is_gold_while_both_fly(result, performance)
  claim every i, step in result {
    identical(step.from, Point.of(performance.scenes[i].place(flyer)))
      and identical(step.to, Point.of(performance.scenes[i + 1].place(flyer)))
  }

  trail(
    performance,
    scene => scene.place(flyer),
    scene => {
      if scene.both_fly() { :gold } else if scene.is_flying(flyer) { :thin_gold } else { :pewter }
    },
  )
}

// The path that a flyer sees their partner take.
pub fn drift(performance: Performance, viewer: Flyer) -> List<Step> {
  claim is_gold_while_both_fly(result, performance)
  claim every i, step in result {
    identical(step.from, Point.of(performance.scenes[i].sighting(viewer)))
      and identical(step.to, Point.of(performance.scenes[i + 1].sighting(viewer)))
  }

  trail(
    performance,
    scene => scene.sighting(viewer),
    scene => if scene.both_fly() { :gold } else { :pewter },
  )
}

// A ghost's track, for a press or a drag. `Track` draws the same tiles as the dashes of one line.
pub fn draggable_track(performance: Performance, ghosts: Ghosts, flyer: Flyer) -> List<Step> {
  trail(performance, scene => ghosts.place(flyer, scene.instant), _ => :undrawn)
    .filter(step => step.instant >= ghosts.start)
}

// There's a tile for each instant, and the gold ones are those that the border has.
spec fn is_gold_while_both_fly(steps: [Step], performance: Performance) -> Bool {
  steps.size == performance.last_instant() and every i, step in steps {
    step.instant == i and (step.metal == :gold) == performance.scenes[i].both_fly()
  }
}

fn trail(
  performance: Performance,
  place: fn(Scene) -> Vector,
  metal: fn(Scene) -> Metal,
) -> List<Step> {
  List.filled_by(performance.last_instant(), instant => {
    (scene, next) = (performance.scenes[instant], performance.scenes[instant + 1])
    Step { instant, from: Point.of(place(scene)), to: Point.of(place(next)), metal: metal(scene) }
  })
}

// A trail can pass the same spot twice, so each instant that the clock would have to jump counts
// as this many centimeters.
const cost_of_an_instant = 0.5

// The time that someone means, when they point near a trail.
pub fn nearest_on(steps: [Step], point: Point, now: F64) -> F64 {
  var at = 0, least = F64.infinity()
  for i, step in steps {
    cost = step.distance_to(point) + (step.time_nearest(point) - now).abs() * cost_of_an_instant
    if cost < least { (at, least) = (i, cost) }
  }

  // The cost only picks a stretch of the trail, since it would hold the clock back wherever tiles
  // are short. Along that stretch, the pointer alone decides.
  for way in [-1, 1] {
    while steps.get(at + way) is some(next)
        and next.distance_to(point) < steps[at].distance_to(point) {
      at += way
    }
  }

  steps[at].time_nearest(point)
}

pub fn Step.time_nearest(self, point: Point) -> F64 {
  F64(@instant) + point.share_along(@from, @to)
}

pub fn Step.distance_to(self, point: Point) -> F64 { point.distance_to_line(@from, @to) }
