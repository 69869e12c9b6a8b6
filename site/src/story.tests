import ./rig { usual_routine }

fn is_won(challenge: Challenge, routine: Routine) -> Bool {
  challenge.aims.all(aim => aim.is_met(Performance(routine)))
}

test "each challenge is won by its own answer, and not by the routine before it" {
  var before = usual_routine
  for challenge in captions.filter_map(caption => caption.challenge) {
    expect is_won(challenge, challenge.answer)
    expect not is_won(challenge, before) and not is_won(challenge, usual_routine)
    before = challenge.answer
  }
}

test "a border that's exactly long enough counts" {
  expect Aim.tiles(35).is_met(Performance(usual_routine))
  expect not Aim.tiles(36).is_met(Performance(usual_routine))
}
