import ./address { read_routine }

fn played(routine: Str) -> Performance {
  Performance(read_routine(routine) else panic("{routine} isn't a routine"))
}

test "a miss gives the instant when the bar was nearest, and how many centimeters short it fell" {
  (routine, flyer, instant, centimeters) = each(
    ("95-98-80-100", Flyer.teo, 146, 6),
    ("95-103-94-107", Flyer.teo, 175, 28),
    ("95-103-90-106", Flyer.teo, 168, 1),
    ("95-120-95-120", Flyer.galla, 130, 79),
    ("95-120-95-120", Flyer.teo, 138, 31),
  )
  expect nearest_miss(played(routine), flyer) == Miss { instant, centimeters }
}

test "a flyer who catches has no miss" {
  expect nearest_miss(played("95-98-86-100"), each(Flyer.all)) is none
}

test "a bar that's still held doesn't count, even within reach" {
  performance = played("95-97-95-125")
  expect performance.scenes[122].distance_to_far_bar(:galla) < reach
  expect nearest_miss(performance, :galla) == Miss { instant: 125, centimeters: 4 }
}

test "the instants of letting go and of landing don't count, since nobody can catch then" {
  (routine, nearer, miss) = each(
    ("95-108-94-125", 125, Miss { instant: 126, centimeters: 120 }),
    ("94-75-76-75", 110, Miss { instant: 109, centimeters: 481 }),
  )
  performance = played(routine)
  expect performance.scenes[nearer].distance_to_far_bar(:teo)
    < performance.scenes[miss.instant].distance_to_far_bar(:teo)
  expect nearest_miss(performance, :teo) == miss
}

test "a flyer who lands before the far bar is free has no figure, but one chance is enough" {
  expect not played("95-77-95-125").catches(:galla)
  expect nearest_miss(played("95-77-95-125"), :galla) is none
  expect nearest_miss(played("95-78-95-125"), :galla) == Miss { instant: 125, centimeters: 640 }
}

test "a fraction of a micrometer is rounded up to the next centimeter" {
  performance = played("95-99-78-113")
  expect performance.scenes[134].distance_to_far_bar(:galla) == reach + 17 * centimeter
  expect nearest_miss(performance, :galla) == Miss { instant: 134, centimeters: 18 }
}
