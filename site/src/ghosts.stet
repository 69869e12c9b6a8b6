// Where the flyers would go from the second release, if there were no gravity. The ghosts only read
// a performance, so nothing here can change one.
import ./performance { Performance }
import ./physics { Body, gravity }
import ./rig { Flyer, Pair, pair }
import ./scene { Scene }
import ./space { Vector, centimeter }

part proofs/ghosts

data Ghost { from: Vector, step: Vector }

// A body's velocity is the step that it has just taken, which is its speed of half an instant ago.
// Gravity has had that long at it since.
fn ghost_of(body: Body) -> Ghost {
  Ghost { from: body.at, step: body.velocity.minus(Vector { y: gravity / 2 }) }
}

// They set off at the instant `start`.
pub type Ghosts { pub readonly start: Int, both: Pair<Ghost> }

pub fn ghosts_of(performance: Performance) -> Ghosts? {
  claim (result is none) == every scene in performance.scenes { not scene.both_fly() }
  claim if result is some(ghosts) { ghosts.start == performance.second_release() }

  start = try performance.shared_instants().first()
  Ghosts { start, both: pair(flyer => ghost_of(performance.scenes[start].bodies.of(flyer))) }
}

pub fn Ghosts.place(self, flyer: Flyer, instant: Int) -> Vector {
  Ghost { from, step } = @both.of(flyer)
  Vector { x: from.x + step.x * (instant - @start), y: from.y + step.y * (instant - @start) }
}

// Where a flyer's ghost sees the other ghost.
pub fn Ghosts.sighting(self, viewer: Flyer, instant: Int) -> Vector {
  @place(viewer.partner(), instant).minus(@place(viewer, instant))
}

// How far a flyer is below their ghost. It's measured, and not worked out from the time.
pub fn Ghosts.fall(self, flyer: Flyer, scene: Scene) -> Int {
  @place(flyer, scene.instant).y - scene.place(flyer).y
}

// A ghost starts on its flyer, and always takes the same step. That's along the tangent to their
// arc and at their speed, since it's the mean of their own steps just before and just after.
pub proof fn a_ghost_keeps_its_flyers_speed(performance: Performance, flyer: Flyer, instant: Int) {
  require 0 <= instant < performance.last_instant()
  claim if ghosts_of(performance) is some(ghosts) {
    ghosts.place(flyer, ghosts.start) == performance.scenes[ghosts.start].place(flyer)
  }

  claim if ghosts_of(performance) is some(ghosts) and ghosts.start < performance.last_instant() {
    before = performance.scenes[ghosts.start - 1].place(flyer)
    after = performance.scenes[ghosts.start + 1].place(flyer)
    (here, next) = (ghosts.place(flyer, instant), ghosts.place(flyer, instant + 1))
    2 * (next.x - here.x) == after.x - before.x and 2 * (next.y - here.y) == after.y - before.y
  }
}

// A flyer in the air is straight below their ghost, by ½ × 9.81 × t² meters.
pub proof fn a_flyer_falls_from_their_ghost(performance: Performance, flyer: Flyer, instant: Int) {
  require performance.second_release() <= instant <= performance.last_instant()
  claim if ghosts_of(performance) is some(ghosts)
      and has_fallen_freely(performance, flyer, instant) {
    (scene, instants) = (performance.scenes[instant], instant - ghosts.start)
    ghosts.place(flyer, instant).x == scene.place(flyer).x
      and 2 * 50 * 50 * ghosts.fall(flyer, scene) == 981 * centimeter * instants * instants
  }

  if has_fallen_freely(performance, flyer, instant) { steps_add_up(performance, flyer, instant) }
}

// This is what the ghosts are for. While both are falling, the plumb lines are vertical and equal,
// and the ghosts see each other just as the flyers do.
pub proof fn both_fall_alike(performance: Performance, viewer: Flyer, instant: Int) {
  require 0 <= instant <= performance.last_instant()

  spec scene = performance.scenes[instant]
  claim if ghosts_of(performance) is some(ghosts)
      and has_fallen_freely(performance, :galla, instant)
      and has_fallen_freely(performance, :teo, instant)
      and instant >= ghosts.start {
    ghosts.place(viewer, instant).x == scene.place(viewer).x
      and ghosts.fall(:galla, scene) == ghosts.fall(:teo, scene)
      and ghosts.sighting(viewer, instant) == scene.sighting(viewer)
  }

  // Each has fallen for the same time, and how far depends on nothing else.
  if instant >= performance.second_release() {
    a_flyer_falls_from_their_ghost(performance, :galla, instant)
    a_flyer_falls_from_their_ghost(performance, :teo, instant)
  }
}

// They're in the air, or have only just caught or landed.
spec fn has_fallen_freely(performance: Performance, flyer: Flyer, instant: Int) -> Bool {
  require 0 <= instant <= performance.last_instant()

  performance.scenes[instant].is_flying(flyer)
    or (instant > 0 and performance.scenes[instant - 1].is_flying(flyer))
}
