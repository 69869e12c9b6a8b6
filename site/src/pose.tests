import ./rig { Routine }

fn drawn_hand(performance: Performance, flyer: Flyer, time: F64) -> Point {
  flyer_at(performance, flyer, time) + mirrored(flyer, pose_at(performance, flyer, time).near_hand)
}

test "the hands are drawn as far apart as the page says they pass" (routine: Routine) {
  performance = Performance(routine)
  pass = performance.closest_pass() else return
  apart = drawn_hand(performance, :galla, pass.time()) - drawn_hand(performance, :teo, pass.time())
  expect apart.length().is_near(F64(pass.gap) / 10_000.0, 0.01)
}

test "whoever has caught a bar is drawn with a hand on it" (routine: Routine) {
  performance = Performance(routine)
  for scene in performance.scenes {
    for flyer in Flyer.all.filter(f => scene.supports.of(f) == :far_bar) {
      hand = mirrored(flyer, pose_at(performance, flyer, F64(scene.instant)).far_hand)
      bar = scene.bars.of(flyer.partner()).at.minus(scene.place(flyer))
      expect (hand - Point.of(bar)).length() < 0.01
    }
  }
}
