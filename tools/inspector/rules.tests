import /site/src/rig { Routine, routine_of }

test "a generated routine breaks no rule" (routine: Routine) {
  expect broken_rules(Performance(routine)).is_empty()
}

test "the longest border has 88 tiles, and room for them" {
  performance = Performance(routine_of((95, 108), (94, 108)))
  expect performance.shared_instants().size == 88 and border_has_room(performance)
}

test "the hardest landing, the fastest slide and the farthest one break no rule" {
  routine = each(
    routine_of((75, 75), (95, 123)),
    routine_of((75, 75), (95, 75)),
    routine_of((95, 122), (95, 97)),
  )
  expect Performance(routine).catch_count() < 2 and broken_rules(Performance(routine)).is_empty()
}

test "catches that would reach 17.5 g and 18.3 g are held to 10" {
  performance = Performance(each(routine_of((94, 95), (91, 101)), routine_of((95, 95), (86, 103))))
  expect performance.catch_count() > 0 and broken_rules(performance).is_empty()
}
