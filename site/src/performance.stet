// A routine played out from the perches to the end. All three mosaics are drawn from one of these.
import ./approach { Approach, Share, closest_approach, is_within }
import ./physics { gravity, net_height }
import ./rig { Flyer, Routine }
import ./scene { Scene, is_within_reach, opening_scene }
import ./space { Vector, centimeter }

// Hands whose palms come this close brush fingers.
pub const brushing_distance = 12 * centimeter

// A performance goes on for this many instants after the second flyer has caught or landed.
const curtain_call = 55

// Every routine is over long before this instant.
const time_limit = 400

pub type Performance { pub readonly routine: Routine, pub readonly scenes: List<Scene> }
  // Nothing is staged. Each scene is what the physics makes of the one before.
  claim @scenes.size >= 1 and @scenes[0] == opening_scene(@routine)
  claim every i in 1..@scenes.size { @scenes[i] == @scenes[i - 1].next(@routine) }
  // So from each scene to the next, only gravity acts on a flyer in the air.
  claim every i in 1..@scenes.size {
    every flyer: Flyer { moves_lawfully(flyer, @scenes[i - 1], @scenes[i]) }
  }
  // And a fall ends just when it reaches the net, or a free bar.
  claim every i in 1..@scenes.size {
    every flyer: Flyer { arrives_lawfully(flyer, @scenes[i - 1], @scenes[i]) }
  }
  // Each is on their own bar until their cue, and never again.
  claim every i, scene in @scenes {
    scene.instant == i and every flyer: Flyer {
      (scene.supports.of(flyer) == :own_bar) == (i < @routine.of(flyer).release)
    }
  }
  // A catch or a landing lasts to the end.
  claim every later in 0..@scenes.size {
    every i in 0..later {
      every flyer: Flyer {
        if @scenes[i].has_arrived(flyer) {
          @scenes[later].supports.of(flyer) == @scenes[i].supports.of(flyer)
        }
      }
    }
  }

// A velocity is the step that was just taken.
spec fn moves_lawfully(flyer: Flyer, from: Scene, to: Scene) -> Bool {
  (before, after) = (from.bodies.of(flyer), to.bodies.of(flyer))
  after.at.x == before.at.x + after.velocity.x
    and after.at.y == before.at.y + after.velocity.y
    and if from.is_flying(flyer) {
      after.velocity.x == before.velocity.x and after.velocity.y == before.velocity.y - gravity
    } else {
      true
    }
}

spec fn arrives_lawfully(flyer: Flyer, from: Scene, to: Scene) -> Bool {
  if not from.is_flying(flyer) { return from.has_arrived(flyer) == to.has_arrived(flyer) }

  is_free = to.supports.of(flyer.partner()) != :own_bar
  is_near = is_within_reach(to.place(flyer), to.bars.of(flyer.partner()).at)
  if to.place(flyer).y <= net_height { return to.supports.of(flyer) == :net }
  if is_free and is_near { to.supports.of(flyer) == :far_bar } else { to.is_flying(flyer) }
}

pub fn Performance.new(routine: Routine) -> Performance {
  claim result.routine == routine

  var scenes: List<Scene> = [opening_scene(routine)]
  var instants_settled = 0
  while instants_settled <= curtain_call and scenes.size <= time_limit {
    scene = scenes[scenes.size - 1].next(routine)
    if scene.has_arrived(:galla) and scene.has_arrived(:teo) { instants_settled += 1 }
    scenes.push(scene)
  }

  Performance { routine, scenes }
}

pub fn Performance.last_instant(self) -> Int { @scenes.size - 1 }
pub fn Performance.second_release(self) -> Int { max(@routine.galla.release, @routine.teo.release) }

pub fn Performance.catches(self, flyer: Flyer) -> Bool {
  claim result == any scene in @scenes { scene.supports.of(flyer) == :far_bar }
  claim if result {
    every scene in @scenes { scene.supports.of(flyer) != :net }
  }

  @scenes[@last_instant()].supports.of(flyer) == :far_bar
}

pub fn Performance.catch_count(self) -> Int { Flyer.all.count(flyer => @catches(flyer)) }

// The instants that get a tile in the border.
pub fn Performance.shared_instants(self) -> List<Int> {
  claim result == range_list(0, @scenes.size).filter(instant => {
    @scenes[instant].supports.galla == :nothing and @scenes[instant].supports.teo == :nothing
  })

  // They follow one another from the second cue, which the border and slow motion both rely on.
  claim every i, instant in result { instant == @second_release() + i }

  var shared = List<Int>()
  for instant, scene in @scenes {
    if scene.both_fly() { shared.push(instant) }
  }

  shared
}

// How far apart the outstretched hands are, some share of the way from an instant to the next. The
// flyers close by about 25 cm in an instant, so whole instants would step over a touch.
pub data Pass { instant: Int, share: Share, gap: Int }

pub fn Pass.time(self) -> F64 { F64(@instant) + F64(@share.part) / F64(@share.whole) }
pub fn Pass.is_brush(self) -> Bool { @gap <= brushing_distance }

// The moment they pass, which is when their hands are closest while both are in flight.
pub fn Performance.closest_pass(self) -> Pass? {
  claim (result is none) == every i in 0..@last_instant() { not @scenes[i].both_fly() }
  claim if result is some(pass) {
    @hands_are_within(pass.gap, pass.instant, pass.share)
      and every less in 0..pass.gap { not @hands_come_within(less) }
  }

  var closest: Pass? = none
  for instant in 0..@last_instant() {
    invariant (closest is none) == every i in 0..instant { not @scenes[i].both_fly() }
    invariant if closest is some(pass) {
      @hands_are_within(pass.gap, pass.instant, pass.share) and every less in 0..pass.gap {
        every i in 0..instant {
          every other: Share { not @hands_are_within(less, i, other) }
        }
      }
    }

    if not @scenes[instant].both_fly() { continue }
    Approach { share, gap } =
      closest_approach(between_hands(@scenes[instant]), between_hands(@scenes[instant + 1]))

    // Two gaps may round alike, and then the later is the closer if the hands are still closing.
    if closest is some(pass) and (pass.gap < gap or (pass.gap == gap and share.part == 0)) {
      continue
    }

    closest = Pass { instant, share, gap }
  }

  closest
}

// At any moment of the shared flight, up to and including the first catch or landing.
pub spec fn Performance.hands_come_within(self, distance: Int) -> Bool {
  any instant in 0..@last_instant() {
    any share: Share { @hands_are_within(distance, instant, share) }
  }
}

pub spec fn Performance.hands_are_within(self, distance: Int, instant: Int, share: Share) -> Bool {
  0 <= instant < @last_instant()
    and @scenes[instant].both_fly()
    and is_within(
      distance,
      between_hands(@scenes[instant]),
      between_hands(@scenes[instant + 1]),
      share,
    )
}

fn between_hands(scene: Scene) -> Vector {
  scene.sighting(:galla).plus(Flyer.teo.outstretched_hand()).minus(Flyer.galla.outstretched_hand())
}
