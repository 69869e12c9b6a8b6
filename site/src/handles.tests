import ./ghosts { ghosts_of }
import ./motion { moment_they_pass, nearest_on }
import ./rig { Routine, usual_routine }
import ./samples { Percent, Within60Cm }
import ./story { captions }
import ./tiles { set_in_mortar }

fn time_at(performance: Performance, from: Int, share: Percent) -> F64 {
  F64(from) + F64((performance.last_instant() - from) * share) / 100.0
}

test "a press on any part of a flyer takes what it would with no ghosts" (
  routine: Routine,
  flyer: Flyer,
  share: Percent,
) {
  performance = Performance(routine)
  time = F64(performance.second_release()) + F64(share) / 4.0
  for layer in figure(flyer, pose_at(performance, flyer, time)) {
    point = flyer_at(performance, flyer, time) + mirrored(flyer, layer[layer.size - 1].from)
    expect handle_at(performance, ghosts_of(performance), time, point)
      == handle_at(performance, none, time, point)
  }
}

test "a press on a track takes it, wherever the clock is, unless someone is in the way" (
  routine: Routine,
  flyer: Flyer,
  along: Percent,
  now: Percent,
) {
  performance = Performance(routine)
  ghosts = ghosts_of(performance) else return
  (meant, time) = (time_at(performance, ghosts.start + 1, along), time_at(performance, 0, now))
  point = ghost_at(performance, ghosts, flyer, meant)
  in_the_way = Flyer.all.map(whom => flyer_at(performance, whom, time))
    + [ghost_at(performance, ghosts, flyer.partner(), time)]
  if in_the_way.any(middle => (middle - point).length() < 170.0) { return }

  handle = handle_at(performance, ghosts, time, point)
  expect handle == Handle { flyer, is_ghost: true }
  expect nearest_on(handle.trail(performance, ghosts), point, time).is_near(meant, 1e-6)
}

test "a drag along a track never goes back before the second release" (
  routine: Routine,
  flyer: Flyer,
  now: Percent,
) {
  performance = Performance(routine)
  ghosts = ghosts_of(performance) else return
  steps = Handle { flyer, is_ghost: true }.trail(performance, ghosts)
  behind = steps[0].from.toward(steps[0].to, -20.0)
  expect nearest_on(steps, behind, time_at(performance, 0, now))
    == F64(performance.second_release())
}

test "a ghost can be taken by any part of it, and an arc is still taken beside a track" {
  performance = Performance(usual_routine)
  ghosts = ghosts_of(performance) else panic("there are no ghosts")
  flyer = each(Flyer.all)
  for layer in figure(flyer, ghost_pose_at(performance, flyer, 134.0)) {
    tile = layer[layer.size - 1]
    point = ghost_at(performance, ghosts, flyer, 134.0) + mirrored(flyer, tile.from)
    expect handle_at(performance, ghosts, 134.0, point) == Handle { flyer, is_ghost: true }
  }

  expect handle_at(performance, ghosts, 0.0, flyer_at(performance, flyer, 105.0))
    == Handle { flyer }
}

// No part of a figure is this far from its middle.
const figure_radius = 170.0

test "a press beside the figures takes whoever is nearest, and the clock only settles a tie" (
  routine: Routine,
  now: Percent,
  x: Within60Cm,
  y: Within60Cm,
) {
  performance = Performance(routine)
  time = time_at(performance, 0, now)
  arcs = pair(flyer => arc(performance, flyer))
  for i in 0..performance.last_instant() by 9 {
    point = arcs.of(Flyer.all[i % 2])[i].from + Point(F64(x), F64(y))
    taken = handle_at(performance, none, time, point).flyer
    to_arc = pair(flyer => distance_to_trail(arcs.of(flyer), point))
    limit = min(to_arc.galla, to_arc.teo) + 10.0
    to_middles = Flyer.all.map(flyer => (flyer_at(performance, flyer, time) - point).length())
    if to_middles.any(distance => distance - figure_radius <= limit) { continue }

    // How far the clock is from each of a flyer's tiles that are as near as any, to within 10 cm.
    jumps = pair(flyer => {
      near = arcs.of(flyer).filter(step => step.distance_to(point) <= limit)
      near.map(step => (F64(step.instant) + 0.5 - time).abs())
    })

    expect to_arc.of(taken) <= limit
    if jumps.of(taken.partner()).max() is some(longest) {
      expect jumps.of(taken).any(jump => jump <= longest + 1.0)
    }
  }
}

// The corners of a flyer's tiles, read back from the paths that the page draws.
fn drawn_tiles(performance: Performance, flyer: Flyer, time: F64) -> List<List<Point>> {
  middle = flyer_at(performance, flyer, time)
  patches = figure(flyer, pose_at(performance, flyer, time)).flat_map(layer => set_in_mortar(layer))
  path = patches.map(patch => patch.outline).join("")
  numbers = path.replace("M", "").replace("z", "").replace(",", " ").words().list()
  corners = numbers
    .filter_map(word => word.to_float())
    .chunks(2)
    .map(xy => { middle + Point(xy[0] * F64(flyer.facing), xy[1]) })

  List.filled_by(corners.size / 4, i => corners[4 * i..4 * i + 4].list())
}

// How far a point is beyond the tiles' outline, which is 4.5 cm thick.
fn gap_to(tiles: [List<Point>], point: Point) -> F64 {
  var gap = F64.infinity()
  for corners in tiles {
    var crossings = 0
    for i, from in corners {
      to = corners[(i + 1) % 4]
      gap = min(gap, Step { instant: 0, from, to, metal: :undrawn }.distance_to(point) - 4.5)
      if (from.y > point.y) != (to.y > point.y)
          and from.toward(to, (point.y - from.y) / (to.y - from.y)).x > point.x {
        crossings += 1
      }
    }

    if crossings % 2 == 1 { return -4.5 }
  }

  gap
}

// Paths are written to a millimeter, so a point that's as near as that to an edge may go either
// way.
fn expect_presses_to_take_what_is_seen(performance: Performance, time: F64, aside: Point) {
  tiles = pair(flyer => drawn_tiles(performance, flyer, time))
  for i in 0..tiles.galla.size by 2 {
    point = tiles.of(Flyer.all[i / 2 % 2])[i][0] + aside
    gaps = pair(flyer => gap_to(tiles.of(flyer), point))
    if gaps.teo.abs() < 0.1 or gaps.galla.abs() < 0.1 { continue }

    if gaps.teo < 0.0 or gaps.galla < 0.0 {
      seen = Handle { flyer: if gaps.teo < 0.0 { :teo } else { :galla } }
      for shown in [none, ghosts_of(performance)] {
        expect handle_at(performance, shown, time, point) == seen
      }
    } else {
      near = pair(flyer => min(gaps.of(flyer), distance_to_trail(arc(performance, flyer), point)))
      taken = handle_at(performance, none, time, point).flyer
      expect near.of(taken) <= near.of(taken.partner()) + 10.1
    }
  }
}

test "a press on a figure takes whoever is drawn in front, and one beside it whoever is nearest" (
  routine: Routine,
  now: Percent,
  x: Within60Cm,
  y: Within60Cm,
) {
  performance = Performance(routine)
  for time in [time_at(performance, 0, now), moment_they_pass(performance) + F64(now) / 12.0] {
    expect_presses_to_take_what_is_seen(performance, time, Point(F64(x), F64(y)) * 0.4)
  }
}

test "as they overlap in each caption's answer, a press takes whoever is in front or nearest" {
  performance = Performance(each(captions.filter_map(caption => caption.challenge?.answer)))
  for later in 0..12 {
    time = moment_they_pass(performance) + F64(later)
    for x in [-6.0, 0.0, 6.0] {
      expect_presses_to_take_what_is_seen(performance, time, Point(x, 3.0))
    }
  }
}
