import ./ghosts { ghosts_of }
import ./motion { nearest_on }
import ./rig { Routine, usual_routine }

type Percent = Int where 0 <= it <= 100

fn time_at(performance: Performance, from: Int, share: Percent) -> F64 {
  F64(from) + F64((performance.last_instant() - from) * share) / 100.0
}

test "a press on any part of a flyer takes what it would with no ghosts" (
  routine: Routine,
  flyer: Flyer,
  share: Percent,
) {
  performance = Performance(routine)
  time = F64(performance.second_release()) + F64(share) / 4.0
  for layer in figure(flyer, pose_at(performance, flyer, time)) {
    point = flyer_at(performance, flyer, time) + mirrored(flyer, layer[layer.size - 1].from)
    expect handle_at(performance, ghosts_of(performance), time, point)
      == handle_at(performance, none, time, point)
  }
}

test "a press on a track takes it, wherever the clock is, unless someone is in the way" (
  routine: Routine,
  flyer: Flyer,
  along: Percent,
  now: Percent,
) {
  performance = Performance(routine)
  ghosts = ghosts_of(performance) else return
  (meant, time) = (time_at(performance, ghosts.start + 1, along), time_at(performance, 0, now))
  point = ghost_at(performance, ghosts, flyer, meant)
  in_the_way = Flyer.all.map(whom => flyer_at(performance, whom, time))
    + [ghost_at(performance, ghosts, flyer.partner(), time)]
  if in_the_way.any(middle => (middle - point).length() < 170.0) { return }

  handle = handle_at(performance, ghosts, time, point)
  expect handle == Handle { flyer, is_ghost: true }
  expect nearest_on(handle.trail(performance, ghosts), point, time).is_near(meant, 1e-6)
}

test "a drag along a track never goes back before the second release" (
  routine: Routine,
  flyer: Flyer,
  now: Percent,
) {
  performance = Performance(routine)
  ghosts = ghosts_of(performance) else return
  steps = Handle { flyer, is_ghost: true }.trail(performance, ghosts)
  behind = steps[0].from.toward(steps[0].to, -20.0)
  expect nearest_on(steps, behind, time_at(performance, 0, now))
    == F64(performance.second_release())
}

test "a ghost can be taken by any part of it, and an arc is still taken beside a track" {
  performance = Performance(usual_routine)
  ghosts = ghosts_of(performance) else panic("there are no ghosts")
  flyer = each(Flyer.all)
  for layer in figure(flyer, ghost_pose_at(performance, flyer, 134.0)) {
    tile = layer[layer.size - 1]
    point = ghost_at(performance, ghosts, flyer, 134.0) + mirrored(flyer, tile.from)
    expect handle_at(performance, ghosts, 134.0, point) == Handle { flyer, is_ghost: true }
  }

  expect handle_at(performance, ghosts, 0.0, flyer_at(performance, flyer, 105.0))
    == Handle { flyer }
}

type Centimeters = Int where -60 <= it <= 60

// No part of a figure is this far from its middle.
const figure_radius = 170.0

test "a press beside the figures takes whoever is nearest, and the clock only settles a tie" (
  routine: Routine,
  now: Percent,
  x: Centimeters,
  y: Centimeters,
) {
  performance = Performance(routine)
  time = time_at(performance, 0, now)
  arcs = pair(flyer => arc(performance, flyer))
  for i in 0..performance.last_instant() by 9 {
    point = arcs.of(Flyer.all[i % 2])[i].from + Point(F64(x), F64(y))
    taken = handle_at(performance, none, time, point).flyer
    to_arc = pair(flyer => distance_to_trail(arcs.of(flyer), point))
    limit = min(to_arc.galla, to_arc.teo) + 10.0
    to_middles = Flyer.all.map(flyer => (flyer_at(performance, flyer, time) - point).length())
    if to_middles.any(distance => distance - figure_radius <= limit) { continue }

    // How far the clock is from each of a flyer's tiles that are as near as any, to within 10 cm.
    jumps = pair(flyer => {
      near = arcs.of(flyer).filter(step => step.distance_to(point) <= limit)
      near.map(step => (F64(step.instant) + 0.5 - time).abs())
    })

    expect to_arc.of(taken) <= limit
    if jumps.of(taken.partner()).max() is some(longest) {
      expect jumps.of(taken).any(jump => jump <= longest + 1.0)
    }
  }
}
