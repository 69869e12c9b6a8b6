// How much of the world the two large mosaics show. Each has a usual frame, a close-up, and a frame
// that draws back from the usual one as far as a routine needs. Neither the clock nor the choice of
// viewer can change them.
import ./ghosts { Ghosts }
import ./performance { Performance }
import ./point { Frame, Point }
import ./rig { Flyer }
import ./scene { Scene }
import ./space { Vector, centimeter, meter }
import ./tent_size { tent_height, tent_width }

// The room that's left on every side of the gold line, and above the ghosts.
const spare = meter

// The audience's mosaic stands on the floor, and usually shows just the tent.
pub const audience_usual_frame = Frame {
  left: -F64(tent_width) / 2.0,
  top: -F64(tent_height),
  width: F64(tent_width),
  height: F64(tent_height),
}

pub const audience_close_up = audience_usual_frame.magnified(2.0, Point(0.0, -670.0))

pub fn audience_frame(performance: Performance, shown: Ghosts?) -> Frame {
  ghosts = shown else return audience_usual_frame
  drawn_back(audience_usual_frame, audience_top(performance, ghosts))
}

// How far it is from the floor to the top of the picture, in micrometers.
fn audience_top(performance: Performance, ghosts: Ghosts) -> Int {
  claim clears_the_ghosts(result, performance, ghosts, performance.last_instant())

  // It never comes closer than the tent, and draws back no farther than it has to.
  claim result >= 1130 * centimeter
  claim if result > 1130 * centimeter {
    not clears_the_ghosts(result - 1, performance, ghosts, performance.last_instant())
  }

  needs = List.filled_by(performance.scenes.size, instant => {
    max(ghosts.place(:galla, instant).y, ghosts.place(:teo, instant).y) + spare
  })

  most_needed(performance, needs, tent_height * centimeter)
}

// The first catch or landing comes at the instant after the last when both fly.
spec fn clears_the_ghosts(up: Int, performance: Performance, ghosts: Ghosts, until: Int) -> Bool {
  require until < performance.scenes.size

  every i in 0..until {
    every flyer: Flyer {
      if performance.scenes[i].both_fly() {
        ghosts.place(flyer, i).y + meter <= up and ghosts.place(flyer, i + 1).y + meter <= up
      }
    }
  }
}

// The traveler's mosaic has the viewer in its middle. These are the usual centimeters from them to
// the side and to the top.
const traveler_across = 1040
const traveler_up = 335

pub const traveler_usual_frame = Frame {
  left: -F64(traveler_across),
  top: -F64(traveler_up),
  width: 2.0 * F64(traveler_across),
  height: 2.0 * F64(traveler_up),
}

pub const traveler_close_up = traveler_usual_frame.magnified(1.6, Point {})

pub fn traveler_frame(performance: Performance) -> Frame {
  drawn_back(traveler_usual_frame, traveler_top(performance))
}

// How far it is from the viewer to the top of the picture, in micrometers.
fn traveler_top(performance: Performance) -> Int {
  claim holds_the_line(result, performance, performance.last_instant())

  // It never comes closer than usual, and draws back no farther than it has to.
  claim result >= 335 * centimeter
  claim if result > 335 * centimeter {
    not holds_the_line(result - 1, performance, performance.last_instant())
  }

  needs = performance.scenes.map(scene => traveler_top_for(scene))
  most_needed(performance, needs, traveler_up * centimeter)
}

// Teo sees just the opposite of what Galla does, which takes the same room.
fn traveler_top_for(scene: Scene) -> Int {
  seen = scene.sighting(:galla)
  max(seen.y.abs() + spare, ((seen.x.abs() + spare) * traveler_up).ceil_div(traveler_across))
}

// A gold tile reaches from an instant when both fly to the next instant.
spec fn holds_the_line(up: Int, performance: Performance, until: Int) -> Bool {
  require until < performance.scenes.size

  every i in 0..until {
    every viewer: Flyer {
      if performance.scenes[i].both_fly() {
        has_a_meter_to_spare(up, performance.scenes[i].sighting(viewer))
          and has_a_meter_to_spare(up, performance.scenes[i + 1].sighting(viewer))
      }
    }
  }
}

// The picture is always 20.8 across for each 6.7 up.
spec fn has_a_meter_to_spare(up: Int, seen: Vector) -> Bool {
  seen.y.abs() + meter <= up and (seen.x.abs() + meter) * 67 <= up * 208
}

// There's a need for each instant. This is the most at either end of any gold tile, or the usual if
// that's more.
fn most_needed(performance: Performance, needs: [Int], usual: Int) -> Int {
  require needs.size == performance.scenes.size
  claim result >= usual and meets_the_needs(result, performance, needs, performance.last_instant())
  claim if result > usual {
    not meets_the_needs(result - 1, performance, needs, performance.last_instant())
  }

  var most = usual
  for instant in 0..performance.last_instant() {
    invariant meets_the_needs(most, performance, needs, instant)

    if performance.scenes[instant].both_fly() {
      most = max(most, max(needs[instant], needs[instant + 1]))
    }
  }

  most
}

spec fn meets_the_needs(up: Int, performance: Performance, needs: [Int], until: Int) -> Bool {
  require until < performance.scenes.size and until < needs.size

  every i in 0..until {
    if performance.scenes[i].both_fly() { needs[i] <= up and needs[i + 1] <= up }
  }
}

// A frame that's grown about the origin, keeping its shape, until its top is this many micrometers
// above that.
fn drawn_back(usual: Frame, top: Int) -> Frame {
  up = F64(top) / F64(centimeter)
  height = up * (usual.height / -usual.top)
  width = height * usual.width / usual.height
  Frame { left: -width / 2.0, top: -up, width, height }
}
