import /site/src/rig { Routine, routine_of }
import ./textbook { solo }

fn judged_against(played: Routine, expected: Routine) -> List<Rule> {
  (galla, teo) = (solo(:galla, expected.galla), solo(:teo, expected.teo))
  broken_rules(Performance(played), Pair { galla: galla[..], teo: teo[..] })
}

fn broken_by(routine: Routine) -> List<Rule> { judged_against(routine, routine) }

test "a generated routine breaks no rule" (routine: Routine) {
  expect broken_by(routine).is_empty()
}

test "the longest border has 88 tiles, and room for them" {
  performance = Performance(routine_of((95, 108), (94, 108)))
  expect performance.shared_instants().size == 88 and border_has_room(performance)
}

test "the hardest landing, the fastest slide and the farthest one break no rule" {
  routine = each(
    routine_of((75, 75), (95, 123)),
    routine_of((75, 75), (95, 75)),
    routine_of((95, 122), (95, 97)),
  )
  expect Performance(routine).catch_count() < 2 and broken_by(routine).is_empty()
}

test "catches that would reach 17.5 g and 18.3 g are held to 10" {
  performance = Performance(each(routine_of((94, 95), (91, 101)), routine_of((95, 95), (86, 103))))
  expect performance.catch_count() > 0 and broken_by(performance.routine).is_empty()
}

test "the textbook notices a cue that's one instant late" {
  broken = judged_against(routine_of((95, 99), (86, 100)), routine_of((95, 98), (86, 100)))
  expect broken == [
    :flyers_follow_the_textbook, :bars_follow_the_textbook, :catches_follow_the_textbook,
    :the_gap_follows_the_textbook, :ghosts_follow_the_textbook,
  ]
}

test "the textbook notices a miss that's understated or overstated" {
  expected = routine_of((95, 98), (each(78, 80), 100))
  expect judged_against(routine_of((95, 98), (79, 100)), expected).has(:misses_follow_the_textbook)
}

test "Galla makes a catch that she'd miss if a held bar stayed in line with its flyer" {
  routine = routine_of((94, 98), (82, 110))
  expect Performance(routine).catches(:galla) and broken_by(routine).is_empty()
}

test "the middle of an S-bend is excused from turning only because the pace changes there" {
  var scenes = Performance(routine_of((75, 113), (84, 106))).scenes
  expect turn(scenes, 196) == 0 and path_turns(scenes)

  // Teo is moved so that he takes the same step twice, in what is still an S-bend.
  change = step_to(scenes, 197).minus(step_to(scenes, 196))
  for edit scene in scenes[197..] { scene.bodies.teo.at = scene.place(:teo).minus(change) }
  expect turn(scenes, 195) * turn(scenes, 197) == -1 and not path_turns(scenes)
}

test "the arrow stays in the picture when it steps aside at the very edge" {
  expect broken_by(routine_of((94, 80), (75, 75))).is_empty()
}
