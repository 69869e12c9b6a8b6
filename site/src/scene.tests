import ./rig { routine_of, usual_routine }
import ./space { centimeter }

fn scene_at(routine: Routine, instant: Int) -> Scene {
  var scene = opening_scene(routine)
  for _ in 0..instant { scene = scene.next(routine) }
  scene
}

test "each flyer holds on until their own cue" {
  routine = routine_of((80, 90), (90, 110))
  expect scene_at(routine, 89).supports == Pair { galla: :own_bar, teo: :own_bar }
  expect scene_at(routine, 90).supports == Pair { galla: :nothing, teo: :own_bar }
  expect scene_at(routine, 109).supports == Pair { galla: :nothing, teo: :own_bar }
  expect scene_at(routine, 110).supports == Pair { galla: :nothing, teo: :nothing }
}

test "no rope stretches, and a bar that's held stays within reach" (routine: Routine) {
  var scene = opening_scene(routine)
  for _ in 0..300 {
    scene = scene.next(routine)
    for owner in Flyer.all {
      bar = scene.bars.of(owner).at
      expect (bar.minus(owner.pivot()).length() - owner.trapeze_length).abs() < centimeter
      holder = scene.holder(owner) else continue
      expect bar.minus(scene.place(holder)).length() < reach + 15 * centimeter
    }
  }
}

// By the next instant she'd be out of reach.
test "a bar can be caught at the very instant that it's let go" {
  routine = routine_of((95, 97), (94, 125))
  waiting = scene_at(routine, 124)
  expect waiting.distance_to_far_bar(:galla) < 90 * centimeter
  expect waiting.supports == Pair { galla: :nothing, teo: :own_bar }
  expect scene_at(routine, 125).supports == Pair { galla: :far_bar, teo: :nothing }
}

test "at the bottom of her swing, Galla's bar is 10 cm ahead of the line from its pivot to her" {
  scene = scene_at(usual_routine, 75)
  lead = scene.bars.galla.at.minus(on_bar_circle(:galla, scene.place(:galla)))
  expect 95 <= lead.x * 10 / centimeter < 105
}
