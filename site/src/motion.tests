import ./rig { Routine, routine_of }
import ./samples { Percent, Within100Cm }

// The four trails that can be dragged along.
fn trails(routine: Routine) -> List<List<Step>> {
  performance = Performance(routine)
  Flyer.all.map(flyer => arc(performance, flyer))
    + Flyer.all.map(viewer => drift(performance, viewer))
}

fn place_on(steps: [Step], time: F64) -> Point {
  step = steps[time.floor().to_int_clamped(0, steps.size - 1)]
  step.from.toward(step.to, time - F64(step.instant))
}

test "a drag past the start of any trail reaches the start" (routine: Routine, past: Percent) {
  for steps in trails(routine) {
    pointer = steps[0].from + Point.polar(F64(past), (steps[0].from - steps[0].to).angle())
    for now in [0.0, 1.0, 10.0, 110.0] { expect nearest_on(steps, pointer, now) == 0.0 }
  }
}

// A drag from some way through each trail, to a point that's beside another place on it.
fn stops_short(routine: Routine, from: Percent, to: Percent, aside: Point) -> Bool {
  trails(routine).any(steps => {
    end = F64(steps.size)
    pointer = place_on(steps, end * F64(to) / 100.0) + aside
    time = nearest_on(steps, pointer, end * F64(from) / 100.0)
    distance = (place_on(steps, time) - pointer).length()
    nearby = [max(time - 0.01, 0.0), min(time + 0.01, end)]
    nearby.any(other => (place_on(steps, other) - pointer).length() + 1e-9 < distance)
  })
}

test "a drag never stops short of the pointer, however slow the trail is there" (
  routine: Routine,
  from: Percent,
  to: Percent,
  x: Within100Cm,
  y: Within100Cm,
) {
  expect not stops_short(routine, from, to, Point(F64(x), F64(y)))
}

test "inside a bend, a drag goes to the nearer of two tiles that both face the pointer" {
  expect not stops_short(routine_of((75, 122), (91, 75)), 0, 1, Point(-99.0, 0.0))
}

test "where a trail doubles back, a drag keeps to the stretch that it's on" {
  corners = [Point(0.0, 0.0), Point(50.0, 0.0), Point(99.0, 0.0), Point(50.0, 1.0), Point(0.0, 1.0)]
  steps = List.filled_by(4, i => Step {
    instant: i,
    from: corners[i],
    to: corners[i + 1],
    metal: :pewter,
  })

  expect nearest_on(steps, Point(25.0, 1.0), 0.0) == 0.5
  expect nearest_on(steps, Point(25.0, 0.0), 4.0) == 3.5
}
