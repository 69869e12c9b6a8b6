// How much of the world the two large mosaics show. Neither the clock nor the choice of viewer can
// change it.
import ./ghosts { Ghosts }
import ./performance { Performance }
import ./point { Frame }
import ./rig { Flyer }
import ./scene { Scene }
import ./space { Vector, centimeter, meter }
import ./tent_size { tent_height, tent_width }

// Centimeters from the viewer to the side and to the top, when the picture hasn't had to draw back.
const usual_across = 1040
const usual_up = 335

// The room that's left on every side of the gold line, and above the ghosts.
const spare = meter

pub const usual_frame = frame_for(usual_up * centimeter)

pub fn whole_line_frame(performance: Performance) -> Frame { frame_for(headroom(performance)) }

fn frame_for(up: Int) -> Frame {
  height = 2.0 * F64(up) / F64(centimeter)
  width = height * F64(usual_across) / F64(usual_up)
  Frame { left: -width / 2.0, top: -height / 2.0, width, height }
}

// How far it is from the viewer to the top of the picture, in micrometers.
fn headroom(performance: Performance) -> Int {
  claim holds_the_line(result, performance, performance.last_instant())

  // It never comes closer than usual, and draws back no farther than it has to.
  claim result >= 335 * centimeter
  claim if result > 335 * centimeter {
    not holds_the_line(result - 1, performance, performance.last_instant())
  }

  var up = usual_up * centimeter
  for instant in 0..performance.last_instant() {
    invariant holds_the_line(up, performance, instant)

    (scene, next) = (performance.scenes[instant], performance.scenes[instant + 1])
    if scene.both_fly() { up = max(up, max(headroom_at(scene), headroom_at(next))) }
  }

  up
}

// Teo sees just the opposite of what Galla does, which takes the same room.
fn headroom_at(scene: Scene) -> Int {
  seen = scene.sighting(:galla)
  max(seen.y.abs() + spare, ((seen.x.abs() + spare) * usual_up).ceil_div(usual_across))
}

// A gold tile reaches from an instant when both fly to the next instant.
spec fn holds_the_line(up: Int, performance: Performance, until: Int) -> Bool {
  require until < performance.scenes.size

  every i in 0..until {
    every viewer: Flyer {
      if performance.scenes[i].both_fly() {
        has_a_meter_to_spare(up, performance.scenes[i].sighting(viewer))
          and has_a_meter_to_spare(up, performance.scenes[i + 1].sighting(viewer))
      }
    }
  }
}

// The picture is always 20.8 across for each 6.7 up.
spec fn has_a_meter_to_spare(up: Int, seen: Vector) -> Bool {
  seen.y.abs() + meter <= up and (seen.x.abs() + meter) * 67 <= up * 208
}

// The audience's mosaic shows just the tent, until it has to draw back.
pub const tent_frame = frame_from_the_floor(tent_height * centimeter)

pub fn audience_frame(performance: Performance, shown: Ghosts?) -> Frame {
  ghosts = shown else return tent_frame
  frame_from_the_floor(ceiling(performance, ghosts))
}

fn frame_from_the_floor(up: Int) -> Frame {
  height = F64(up) / F64(centimeter)
  width = height * F64(tent_width) / F64(tent_height)
  Frame { left: -width / 2.0, top: -height, width, height }
}

// How far it is from the floor to the top of the audience's mosaic, in micrometers.
fn ceiling(performance: Performance, ghosts: Ghosts) -> Int {
  claim clears_the_ghosts(result, performance, ghosts, performance.last_instant())

  // It never comes closer than the tent, and draws back no farther than it has to.
  claim result >= 1130 * centimeter
  claim if result > 1130 * centimeter {
    not clears_the_ghosts(result - 1, performance, ghosts, performance.last_instant())
  }

  var up = tent_height * centimeter
  for instant in 0..performance.last_instant() {
    invariant clears_the_ghosts(up, performance, ghosts, instant)

    if performance.scenes[instant].both_fly() {
      up = max(up, max(highest(ghosts, instant), highest(ghosts, instant + 1)) + spare)
    }
  }

  up
}

fn highest(ghosts: Ghosts, instant: Int) -> Int {
  max(ghosts.place(:galla, instant).y, ghosts.place(:teo, instant).y)
}

// The first catch or landing comes at the instant after the last when both fly.
spec fn clears_the_ghosts(up: Int, performance: Performance, ghosts: Ghosts, until: Int) -> Bool {
  require until < performance.scenes.size

  every i in 0..until {
    every flyer: Flyer {
      if performance.scenes[i].both_fly() {
        ghosts.place(flyer, i).y + meter <= up and ghosts.place(flyer, i + 1).y + meter <= up
      }
    }
  }
}
