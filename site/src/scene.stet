// Where everything is at one instant, and how one instant leads to the next.
import ./physics {
  Body, are_nearly_parallel, gravity, grip_push, net_height, net_push, trapeze_push,
}
import ./rig { Flyer, Pair, Routine, pair, reach }
import ./space { Vector, centimeter }

// What has hold of a flyer from this instant to the next.
pub type Support = own_bar | nothing | far_bar | net

// Each bar is listed under the flyer who starts on it.
pub data Scene { instant: Int, bodies: Pair<Body>, supports: Pair<Support>, bars: Pair<Body> }

pub fn opening_scene(routine: Routine) -> Scene {
  bodies = pair(flyer => Body { at: flyer.start(routine.of(flyer).height) })
  Scene {
    instant: 0,
    bars: pair(flyer => Body { at: on_bar_circle(flyer, bodies.of(flyer).at) }),
    bodies,
    supports: Pair { galla: :own_bar, teo: :own_bar },
  }
}

pub fn Scene.place(self, flyer: Flyer) -> Vector { @bodies.of(flyer).at }
pub fn Scene.is_flying(self, flyer: Flyer) -> Bool { @supports.of(flyer) == :nothing }
pub fn Scene.both_fly(self) -> Bool { @is_flying(:galla) and @is_flying(:teo) }
pub fn Scene.holds_a_bar(self, flyer: Flyer) -> Bool { @supports.of(flyer) is :own_bar | :far_bar }
pub fn Scene.has_arrived(self, flyer: Flyer) -> Bool { @supports.of(flyer) is :far_bar | :net }

// Where a flyer sees their partner.
pub fn Scene.sighting(self, viewer: Flyer) -> Vector {
  claim every other: Flyer {
    if other != viewer { @place(viewer).plus(result) == @place(other) }
  }

  @place(viewer.partner()).minus(@place(viewer))
}

pub fn Scene.next(self, routine: Routine) -> Scene {
  // Only gravity acts on a flyer in the air, whatever their partner is doing.
  claim every flyer: Flyer {
    if @is_flying(flyer) {
      result.place(flyer).x == @place(flyer).x + @bodies.of(flyer).velocity.x
        and result.place(flyer).y == @place(flyer).y + @bodies.of(flyer).velocity.y - gravity
    }
  }

  // The speed that's carried on to the next instant is the step that was really taken.
  claim every flyer: Flyer {
    result.bodies.of(flyer).velocity.x == result.place(flyer).x - @place(flyer).x
      and result.bodies.of(flyer).velocity.y == result.place(flyer).y - @place(flyer).y
  }

  // Each lets go on cue, and not before.
  claim every flyer: Flyer {
    if @supports.of(flyer) == :own_bar {
      result.supports.of(flyer)
        == if result.instant < routine.of(flyer).release {
          Support.own_bar
        } else {
          Support.nothing
        }
    }
  }

  // Whoever is falling catches the far bar as soon as it's free and within reach. Nobody else does.
  claim every flyer: Flyer {
    if @supports.of(flyer) != :far_bar {
      (result.supports.of(flyer) == :far_bar)
        == (@is_flying(flyer)
          and result.place(flyer).y > net_height
          and result.supports.of(flyer.partner()) != :own_bar
          and is_within_reach(result.place(flyer), result.bars.of(flyer.partner()).at))
    }
  }

  // Whoever falls as low as the net is in it. Nobody else is.
  claim every flyer: Flyer {
    if @supports.of(flyer) != :net {
      (result.supports.of(flyer) == :net)
        == (@is_flying(flyer) and result.place(flyer).y <= net_height)
    }
  }

  // Nobody slips from the far bar, or out of the net.
  claim every flyer: Flyer {
    if @supports.of(flyer) is :far_bar | :net { result.supports.of(flyer) == @supports.of(flyer) }
  }

  bodies = pair(flyer => @bodies.of(flyer).stepped(@push_on(flyer)))
  bars = pair(owner => @next_bar(owner, bodies, routine))
  moved = Scene { instant: @instant + 1, bodies, bars, supports: @supports }
  Scene { ..moved, supports: pair(flyer => moved.next_support(flyer, routine)) }
}

// Within 90 cm, leaving out any fraction of a micrometer.
pub spec fn is_within_reach(flyer: Vector, bar: Vector) -> Bool {
  (across, up, too_far) = (bar.x - flyer.x, bar.y - flyer.y, 90 * centimeter + 1)
  across * across + up * up < too_far * too_far
}

fn Scene.push_on(self, flyer: Flyer) -> Vector {
  body = @bodies.of(flyer)
  match @supports.of(flyer) {
    :own_bar => grip_push(body, flyer.pivot(), flyer.full_stretch())
    :far_bar => grip_push(body, flyer.partner().pivot(), flyer.partner().full_stretch())
    :net => net_push(body)
    :nothing => Vector {}
  }
}

fn Scene.next_support(self, flyer: Flyer, routine: Routine) -> Support {
  match @supports.of(flyer) {
    :own_bar if @has_let_go(flyer, routine) => :nothing
    :nothing if @place(flyer).y <= net_height => :net
    :nothing if @can_catch(flyer, routine) => :far_bar
    else => @supports.of(flyer)
  }
}

// The supports are still those of the instant before, so they don't show a cue that has just come.
fn Scene.has_let_go(self, flyer: Flyer, routine: Routine) -> Bool {
  @supports.of(flyer) != :own_bar or @instant >= routine.of(flyer).release
}

fn Scene.can_catch(self, flyer: Flyer, routine: Routine) -> Bool {
  @has_let_go(flyer.partner(), routine) and @distance_to_far_bar(flyer) <= reach
}

pub fn Scene.distance_to_far_bar(self, flyer: Flyer) -> Int {
  claim (result <= reach) == is_within_reach(@place(flyer), @bars.of(flyer.partner()).at)

  @bars.of(flyer.partner()).at.minus(@place(flyer)).length()
}

// A bar weighs next to nothing, so it goes wherever its holder goes. Their limbs are slow to turn,
// which leaves it ahead of them in a fast swing. Letting go checks it, and it swings on with a
// third of its speed.
fn Scene.next_bar(self, owner: Flyer, next_bodies: Pair<Body>, routine: Routine) -> Body {
  var bar = @bars.of(owner)
  if @holder(owner) is some(holder) {
    limbs = bar.at.minus(@place(holder)).scaled(4, 5)
    at = on_bar_circle(owner, next_bodies.of(holder).at.plus(limbs))
    return Body { at, velocity: at.minus(bar.at) }
  }

  if @instant == routine.of(owner).release { bar.velocity = bar.velocity.scaled(1, 3) }
  bar.stepped(trapeze_push(bar, owner.pivot(), owner.trapeze_length))
}

fn Scene.holder(self, owner: Flyer) -> Flyer? {
  if @supports.of(owner) == :own_bar { return owner }
  if @supports.of(owner.partner()) == :far_bar { return owner.partner() }
  none
}

// The nearest that this flyer's bar can come to a place.
fn on_bar_circle(owner: Flyer, place: Vector) -> Vector {
  owner.pivot().plus(place.minus(owner.pivot()).with_length(owner.trapeze_length))
}

// This is what the page is about. Take any three instants in a row. If both are falling at the
// middle one, each sees the other take exactly the same step twice. If one is falling and the other
// holds a bar, the second step differs from the first.
pub proof fn the_line_is_straight_until_one_holds_a_bar(
  before: Scene,
  routine: Routine,
  viewer: Flyer,
) {
  spec now = before.next(routine)
  spec after = now.next(routine)
  spec is_steady = is_halfway(before.sighting(viewer), now.sighting(viewer), after.sighting(viewer))
  claim if now.both_fly() { is_steady }
  claim every holder: Flyer {
    if now.supports.of(holder) is :own_bar | :far_bar and now.is_flying(holder.partner()) {
      not is_steady
    }
  }
}

// If both hold a bar, the step changes too, unless their ropes happen to be parallel.
pub proof fn the_step_changes_while_both_hold_a_bar(
  before: Scene,
  routine: Routine,
  viewer: Flyer,
) {
  spec now = before.next(routine)
  spec after = now.next(routine)
  spec both_hold = every flyer: Flyer { now.supports.of(flyer) is :own_bar | :far_bar }
  spec is_steady = is_halfway(before.sighting(viewer), now.sighting(viewer), after.sighting(viewer))
  claim if both_hold and is_steady { are_nearly_parallel(rope(now, :galla), rope(now, :teo)) }

  if both_hold and is_steady {
    moves_by_its_push(before, routine)
    moves_by_its_push(now, routine)
    prove now.push_on(:galla) == now.push_on(:teo)
    physics.only_parallel_ropes_push_alike(now.push_on(:galla), rope(now, :galla), rope(now, :teo))
  }
}

proof fn moves_by_its_push(scene: Scene, routine: Routine) {
  claim scene.next(routine).bodies.galla == scene.bodies.galla.stepped(scene.push_on(:galla))
  claim scene.next(routine).bodies.teo == scene.bodies.teo.stepped(scene.push_on(:teo))
}

// From a flyer to the pivot of the bar that they hold.
spec fn rope(scene: Scene, holder: Flyer) -> Vector {
  owner = if scene.supports.of(holder) == :own_bar { holder } else { holder.partner() }
  owner.pivot().minus(scene.place(holder))
}

spec fn is_halfway(from: Vector, middle: Vector, to: Vector) -> Bool {
  to.x - middle.x == middle.x - from.x and to.y - middle.y == middle.y - from.y
}
