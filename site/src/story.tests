import ./rig { usual_routine }

test "each challenge is won by its own answer, and not by the routine before it" {
  var before = usual_routine
  for challenge in captions.filter_map(caption => caption.challenge) {
    expect challenge.is_won(Performance(challenge.answer))
    expect not challenge.is_won(Performance(before))
      and not challenge.is_won(Performance(usual_routine))
    before = challenge.answer
  }
}

test "a border that's exactly long enough counts" {
  expect Aim.tiles(35).is_met(Performance(usual_routine))
  expect not Aim.tiles(36).is_met(Performance(usual_routine))
}
