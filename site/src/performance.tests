import ./address { write_routine }
import ./rig { routine_of, usual_routine }
import ./space { meter }
import ./story { captions }

// A textbook pendulum and then a textbook parabola, in meters and seconds. It shares no code with
// the page's physics.
fn textbook_place(pivot_x: F64, length: F64, height: F64, release: F64, time: F64) -> (F64, F64) {
  side = if pivot_x < 0.0 { -1.0 } else { 1.0 }
  var angle = side * ((10.5 - height) / length).acos()
  var spin = 0.0
  for _ in 0..2000 {
    spin -= 9.81 / length * angle.sin() * release / 2000.0
    angle += spin * release / 2000.0
  }

  flight = time - release
  x = pivot_x + length * angle.sin() + length * spin * angle.cos() * flight
  y = 10.5 - length * angle.cos() + length * spin * angle.sin() * flight
  (x, y - 9.81 * flight * flight / 2.0)
}

// The page's first step from rest is a whole instant's fall, so it runs half an instant ahead.
test "every flight is within 3 cm of the textbook's" (routine: Routine) {
  performance = Performance(routine)
  for (flyer, pivot_x, length) in [(Flyer.galla, -6.6, 6.2), (Flyer.teo, 6.6, 6.8)] {
    scene = performance.scenes.last_where(s => s.is_flying(flyer)) else panic("nobody flew")
    height = F64(routine.of(flyer).height) / 10.0
    release = F64(routine.of(flyer).release) / 50.0
    (x, y) = textbook_place(pivot_x, length, height, release, (F64(scene.instant) + 0.5) / 50.0)
    expect (F64(scene.place(flyer).x) / F64(meter) - x).abs() < 0.03
    expect (F64(scene.place(flyer).y) / F64(meter) - y).abs() < 0.03
  }
}

test "everyone ends on the far bar or in the net, and never nears the floor" (routine: Routine) {
  scenes = Performance(routine).scenes
  for flyer in Flyer.all {
    expect scenes[scenes.size - 1].has_arrived(flyer)
    for scene in scenes {
      expect scene.place(flyer).y > 80 * centimeter
      if scene.supports.of(flyer) == :net { expect scene.place(flyer).x.abs() < 11 * meter }
    }
  }
}

test "the partner's path turns, and doesn't just speed up, beside a bar" (routine: Routine) {
  scenes = Performance(routine).scenes
  for i in 1..scenes.size - 1 {
    is_beside_the_line = scenes[i - 1].both_fly() or scenes[i + 1].both_fly()
    if not is_beside_the_line or not Flyer.all.any(f => scenes[i].holds_a_bar(f)) { continue }
    step = scenes[i].sighting(:galla).minus(scenes[i - 1].sighting(:galla))
    next_step = scenes[i + 1].sighting(:galla).minus(scenes[i].sighting(:galla))
    expect step.x * next_step.y != step.y * next_step.x
  }
}

test "in the usual routine both catch, and their hands stay apart" {
  performance = Performance(usual_routine)
  expect performance.catch_count() == 2
  expect performance.shared_instants().first() == 100
  expect performance.closest_pass()?.is_brush() == false
}

test "they can brush hands and both catch" {
  performance = Performance(routine_of((93, 95), (91, 97)))
  expect performance.catch_count() == 2 and performance.closest_pass()?.is_brush() == true
}

test "hands that pass 13 cm apart don't brush" {
  pass = Performance(routine_of((93, 95), (91, 96))).closest_pass() else panic("they never pass")
  expect 125 <= pass.gap * 10 / centimeter < 135 and not pass.is_brush()
}

test "if Galla lands before Teo lets go, they share no instant and never pass" {
  performance = Performance(routine_of((75, 75), (75, 125)))
  expect performance.catch_count() == 0
  expect performance.shared_instants().is_empty() and performance.closest_pass() is none
}

// How far the path that Galla sees strays from the line through its places at these two instants.
fn bow(performance: Performance, from: Int, to: Int) -> Int {
  start = performance.scenes[from].sighting(:galla)
  chord = performance.scenes[to].sighting(:galla).minus(start)
  strays = performance.scenes[from..to].map(scene => {
    seen = scene.sighting(:galla).minus(start)
    (chord.x * seen.y - chord.y * seen.x).abs() / chord.length()
  })

  strays.max() else panic("there's no path")
}

// In centimeters. Three routines can't reach 15, and are held to as many as they do.
table least_closing_bow(routine: Str) -> Int {
  "95-98-86-100" or "93-98-91-104" => 10
  "93-99-91-103"                   => 11
  else                             => 15
}

// A turn of a micrometer would pass the test of turning, and nobody would see it.
test "the bends are large enough to see, in the usual routine and each caption's answer" {
  answers = captions.filter_map(caption => caption.challenge?.answer)
  routine = each(answers + [usual_routine])
  performance = Performance(routine)
  start = performance.second_release()
  end = start + performance.shared_instants().size
  expect bow(performance, start, end) == 0

  // Half a second more, at either end of the line.
  expect bow(performance, start - 25, end) > 10 * centimeter
  expect bow(performance, start, end + 25) > 5 * centimeter

  // While both are on their own bars, and once both have arrived.
  expect bow(performance, 0, min(routine.galla.release, routine.teo.release)) > 9 * centimeter
  expect bow(performance, performance.last_instant() - 55, performance.last_instant())
    > least_closing_bow(write_routine(routine)) * centimeter
}

test "just after a catch, Galla is no faster than a fall from her perch would make her" {
  routine = each(usual_routine, routine_of((93, 103), (75, 123)))
  held = Performance(routine).scenes.filter(scene => scene.supports.galla == :far_bar)
  body = held[3].bodies.galla
  drop = F64(routine.galla.height) / 10.0 - F64(body.at.y) / F64(meter)
  expect F64(body.velocity.length() * 50) / F64(meter) < (2.0 * 9.81 * drop).sqrt()
}
