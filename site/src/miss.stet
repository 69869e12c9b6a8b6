// How near a flyer who misses came to catching. This only reads a performance, so it can't change
// one.
import ./approach { root_rounded_up }
import ./performance { Performance }
import ./physics { net_height }
import ./rig { Flyer, reach }
import ./scene { Scene }
import ./space { centimeter, square }

// The instant when they came nearest, and how much farther they'd have had to reach.
pub data Miss { instant: Int, centimeters: Int }

// There's none for a flyer who catches, or who has landed by the time that the far bar is free.
pub fn nearest_miss(performance: Performance, flyer: Flyer) -> Miss? {
  spec scenes = performance.scenes
  claim (result is none)
    == (performance.catches(flyer)
      or every i in 0..scenes.size { not is_a_chance(performance, flyer, i) })

  claim if result is some(miss) {
    is_the_nearest(performance, flyer, miss.instant, scenes.size)
  }

  // It never reads as nearer than it was, or as no miss at all. Arms that much longer would do.
  claim if result is some(miss) {
    miss.centimeters >= 1 and would_reach(miss.centimeters, scenes[miss.instant], flyer)
  }

  // A centimeter less wouldn't do, at any chance.
  claim if result is some(miss) {
    every i, scene in scenes {
      if is_a_chance(performance, flyer, i) { not would_reach(miss.centimeters - 1, scene, flyer) }
    }
  }

  if performance.catches(flyer) { return none }

  var nearest: Int? = none
  for instant, scene in performance.scenes {
    invariant (nearest is none) == every i in 0..instant { not is_a_chance(performance, flyer, i) }
    invariant if nearest is some(earlier) { is_the_nearest(performance, flyer, earlier, instant) }

    // Nobody catches at the very instant when they let go.
    could_catch = instant > performance.routine.of(flyer).release
      and scene.is_flying(flyer)
      and scene.supports.of(flyer.partner()) != :own_bar
    proof a_chance_is_a_catch_or_a_miss(performance, flyer, instant)
    if not could_catch { continue }
    if nearest is some(earlier)
        and squared_distance(performance.scenes[earlier], flyer) <= squared_distance(scene, flyer) {
      continue
    }

    nearest = instant
  }

  instant = try nearest
  proof a_chance_is_a_catch_or_a_miss(performance, flyer, instant)
  distance = root_rounded_up(squared_distance(performance.scenes[instant], flyer))
  Miss { instant, centimeters: (distance - reach).ceil_div(centimeter) }
}

// This holds the chances to the physics. A flyer catches just at a chance when the bar is within
// reach, and at any other chance they fly on.
pub proof fn a_chance_is_a_catch_or_a_miss(performance: Performance, flyer: Flyer, instant: Int) {
  require 0 <= instant <= performance.last_instant()

  spec scene = performance.scenes[instant]
  spec is_near = span(scene, flyer) < square(90 * centimeter + 1)
  claim if instant > 0 and performance.scenes[instant - 1].supports.of(flyer) != :far_bar {
    (scene.supports.of(flyer) == :far_bar) == (is_a_chance(performance, flyer, instant) and is_near)
  }

  claim (is_a_chance(performance, flyer, instant) and not is_near)
    == (scene.is_flying(flyer)
      and instant > performance.routine.of(flyer).release
      and instant >= performance.routine.of(flyer.partner()).release)
}

// Squares are exact, where two distances could round to the same micrometer.
fn squared_distance(scene: Scene, flyer: Flyer) -> Int {
  to_the_bar = scene.bars.of(flyer.partner()).at.minus(scene.place(flyer))
  to_the_bar.dot(to_the_bar)
}

// All that a catch takes is there, apart from the reach: the flyer has been falling, they're above
// the net, and their partner has let go.
spec fn is_a_chance(performance: Performance, flyer: Flyer, instant: Int) -> Bool {
  1 <= instant <= performance.last_instant()
    and performance.scenes[instant - 1].is_flying(flyer)
    and performance.scenes[instant].place(flyer).y > net_height
    and instant >= performance.routine.of(flyer.partner()).release
}

// Of the chances before `until`, none was nearer than this one, and no earlier one was as near.
spec fn is_the_nearest(performance: Performance, flyer: Flyer, instant: Int, until: Int) -> Bool {
  instant < until and is_a_chance(performance, flyer, instant) and every i in 0..until {
    if is_a_chance(performance, flyer, i) {
      (least, other) =
        (span(performance.scenes[instant], flyer), span(performance.scenes[i], flyer))
      least < other or (least == other and instant <= i)
    }
  }
}

spec fn would_reach(more_centimeters: Int, scene: Scene, flyer: Flyer) -> Bool {
  span(scene, flyer) <= square((90 + more_centimeters) * centimeter)
}

// The square of how far it is from a flyer's middle to the far bar.
spec fn span(scene: Scene, flyer: Flyer) -> Int {
  (middle, bar) = (scene.place(flyer), scene.bars.of(flyer.partner()).at)
  square(bar.x - middle.x) + square(bar.y - middle.y)
}
