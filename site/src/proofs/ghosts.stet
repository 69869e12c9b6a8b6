// Why the steps of a fall add up to a parabola.
part of ghosts

proof fn steps_add_up(performance: Performance, flyer: Flyer, instant: Int) {
  require performance.second_release() <= instant <= performance.last_instant()
  require has_fallen_freely(performance, flyer, instant)

  spec instants = instant - performance.second_release()
  spec first = performance.scenes[performance.second_release()].bodies.of(flyer)
  spec now = performance.scenes[instant].bodies.of(flyer)
  claim now.velocity.x == first.velocity.x
    and now.velocity.y == first.velocity.y - gravity * instants
  claim now.at.x == first.at.x + first.velocity.x * instants
  claim now.at.y
    == first.at.y + (first.velocity.y - gravity / 2) * instants - gravity / 2 * instants * instants

  if instants > 0 {
    // Nobody takes to the air again after a catch or a landing.
    prove performance.scenes[instant - 1].is_flying(flyer)
    steps_add_up(performance, flyer, instant - 1)
  }
}
