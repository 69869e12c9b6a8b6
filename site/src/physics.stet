// How one body moves under gravity, a trapeze and the net. Nothing here knows that there are two
// flyers, so nothing here can arrange for one to see the other move in a straight line.
import ./space { Vector, centimeter, instants_per_second, meter, square }

part proofs/physics

pub const gravity = 981 * centimeter / (instants_per_second * instants_per_second)
pub const net_height = 2 * meter

// Limbs that hold a bar are never quite limp, and they give way before a jolt does harm.
const lightest_grip = gravity / 20
const strongest_grip = 10 * gravity

// A flyer who is lying still is this far below the net's rim.
const net_sag = 25 * centimeter

// The velocity is the step that brought the body to where it is.
pub data Body { at: Vector, velocity: Vector = Vector {} }

// The body an instant later. The push is what everything but gravity adds to its velocity.
pub fn Body.stepped(self, push: Vector) -> Body {
  velocity = Vector { x: @velocity.x + push.x, y: @velocity.y + push.y - gravity }
  Body { at: @at.plus(velocity), velocity }
}

// How hard the body has to be pulled toward the pivot, to be at this radius after its next step.
fn tension(body: Body, pivot: Vector, radius: Int) -> Int {
  body.stepped(Vector {}).at.minus(pivot).length() - radius
}

// What a rigid trapeze does to its own bar.
pub fn trapeze_push(bar: Body, pivot: Vector, radius: Int) -> Vector {
  pivot.minus(bar.at).with_length(tension(bar, pivot, radius))
}

// What a trapeze does to a flyer who holds it. At full stretch the flyer is a plain pendulum. After
// a catch, their arms brake them as their own weight takes them out to full stretch.
pub fn grip_push(flyer: Body, pivot: Vector, full_stretch: Int) -> Vector {
  // It acts along the ropes, firmly enough that rounding can't hide which way they lean.
  claim is_firmly_along(result, pivot.x - flyer.at.x, pivot.y - flyer.at.y)

  // Nobody who hangs a meter or more below the pivot is jolted.
  claim if flyer.at.y <= pivot.y - meter { result.length() <= 10 * gravity }

  // Whoever is moving away from the pivot is held back, and never shoved on.
  claim if flyer.at.minus(pivot).length() >= flyer.at.minus(flyer.velocity).minus(pivot).length() {
    result.x * (pivot.x - flyer.at.x) + result.y * (pivot.y - flyer.at.y) >= 0
  }

  radius = flyer.at.minus(pivot).length()
  outward_speed = radius - flyer.at.minus(flyer.velocity).minus(pivot).length()
  next_radius = radius + outward_speed * 2 / 3 + (full_stretch - radius) / 30

  // Arms drag on a flyer who is moving outward, and do no more than stop one who is moving inward.
  least = if outward_speed > 0 { outward_speed / 8 } else { outward_speed }
  needed = max(tension(flyer, pivot, next_radius), least).clamp(-strongest_grip, strongest_grip)
  strength = if needed.abs() < lightest_grip { lightest_grip } else { needed }
  prove pivot.minus(flyer.at).length() >= pivot.y - flyer.at.y
  pivot.minus(flyer.at).with_length(strength)
}

spec fn is_firmly_along(push: Vector, x: Int, y: Int) -> Bool {
  push.x.abs() + push.y.abs() >= 160 and (push.x * y - push.y * x).abs() <= x.abs() + y.abs()
}

// The sine of the angle between them is at most 1/40, which makes it under 1.5°.
pub spec fn are_nearly_parallel(a: Vector, b: Vector) -> Bool {
  square(40 * (a.x * b.y - a.y * b.x)) <= (square(a.x) + square(a.y)) * (square(b.x) + square(b.y))
}

// The net is a damped spring that can only push up, and it drags on whoever slides along it.
pub fn net_push(flyer: Body) -> Vector {
  claim if flyer.at.y > net_height { result == Vector {} }
  claim result.y >= 0

  // It bears the whole weight of anyone who is still sinking 25 cm down.
  claim if flyer.at.y <= net_height - 25 * centimeter and flyer.velocity.y <= 0 {
    result.y >= gravity
  }

  // It never speeds a slide up, or turns it round.
  claim min(0, flyer.velocity.x) <= flyer.velocity.x + result.x <= max(0, flyer.velocity.x)

  depth = net_height - flyer.at.y
  if depth < 0 { return Vector {} }

  spring = depth * gravity / net_sag
  Vector { x: -flyer.velocity.x / 8, y: max(0, spring - flyer.velocity.y / 8) }
}
