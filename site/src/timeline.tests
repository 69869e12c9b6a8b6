import ./rig { Routine }

test "every instant has its own place on the border" (routine: Routine) {
  performance = Performance(routine)
  timeline = Timeline(performance)
  for instant in 0..=performance.last_instant() {
    x = timeline.x_at(F64(instant))
    expect 0.0 <= x <= border_width and timeline.time_at(x).is_near(F64(instant), 0.000001)
  }
}

test "the tiles lie side by side, in the middle" (routine: Routine) {
  performance = Performance(routine)
  timeline = Timeline(performance)
  shared = performance.shared_instants()
  for i, instant in shared {
    expect timeline.x_at(F64(instant)).is_near(F64(480 - shared.size * 5 + i * 10), 0.000001)
  }
}
