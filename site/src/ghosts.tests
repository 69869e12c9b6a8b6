import ./rig { Routine, routine_of, usual_routine }

fn is_at_cm_up(place: Vector, right: Int, up: Int) -> Bool {
  place.minus(Vector { x: right * centimeter, y: up * centimeter }).length() <= 2 * centimeter
}

test "half a second after the usual release, the ghosts are 1.23 m above their flyers" {
  performance = Performance(usual_routine)
  ghosts = ghosts_of(performance) else panic("there are no ghosts")
  expect ghosts.start == 100
  expect is_at_cm_up(ghosts.place(:galla, 125), 93, 917)
    and is_at_cm_up(ghosts.place(:teo, 125), -93, 806)
  expect is_at_cm_up(ghosts.sighting(:galla, 125), -186, -111)
  for flyer in Flyer.all {
    expect ghosts.fall(flyer, performance.scenes[125]) == 1_226_250
  }
}

test "the ghost of whoever let go first waits for the second, and goes through the net" {
  ghosts = ghosts_of(Performance(routine_of((95, 125), (85, 86)))) else panic("there are none")
  expect ghosts.start == 125
  expect is_at_cm_up(ghosts.place(:teo, 125), -266, 376)
    and is_at_cm_up(ghosts.place(:teo, 150), -695, 157)
}

test "with no shared flight, there are no ghosts" {
  expect ghosts_of(Performance(routine_of((95, 97), (94, 125)))) is none
}

test "a ghost doesn't care what height the partner starts from" (routine: Routine, other: Routine) {
  var changed = routine
  changed.teo.height = other.teo.height
  before = ghosts_of(Performance(routine)) else return
  after = ghosts_of(Performance(changed)) else return
  expect before.place(:galla, 200) == after.place(:galla, 200)
}
