import /site/src/rig { Routine, routine_of }

test "a generated routine breaks no rule" (routine: Routine) {
  expect broken_rules(Performance(routine)).is_empty()
}

test "the longest border has 88 tiles, and room for them" {
  performance = Performance(routine_of((95, 108), (94, 108)))
  expect performance.shared_instants().size == 88 and border_has_room(performance)
}
