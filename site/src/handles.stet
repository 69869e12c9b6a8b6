// What a press takes hold of in the audience's mosaic. Arcs and tracks all cross, so a drag keeps
// to the one that it began on.
import ./figure { figure }
import ./ghosts { Ghosts }
import ./motion { Step, arc, flyer_at, ghost_at, track }
import ./performance { Performance }
import ./point { Point }
import ./pose { Pose, ghost_pose_at, mirrored, pose_at }
import ./rig { Flyer, Pair, pair }
import ./tiles { hand_cut }

// How far a figure's dark outline reaches beyond its tiles.
const outline = 4.5

// Places whose distances from a press differ by no more than this are equally near.
const tie = 10.0

pub data Handle { flyer: Flyer, is_ghost: Bool = false }

pub fn handle_at(performance: Performance, shown: Ghosts?, time: F64, point: Point) -> Handle {
  poses = pair(flyer => pose_at(performance, flyer, time))
  offsets = pair(flyer => point - flyer_at(performance, flyer, time))
  to_figure = pair(flyer => distance_to_outline(flyer, poses.of(flyer), offsets.of(flyer)))

  // They're drawn in this order, so the last is in front.
  if Flyer.all.last_where(flyer => to_figure.of(flyer) <= 0.0) is some(seen) {
    return Handle { flyer: seen }
  }

  arcs = pair(flyer => arc(performance, flyer))
  flyer = nearest_flyer(arcs, to_figure, time, point)
  ghosts = shown else return Handle { flyer }

  // A ghost sets off from right behind its flyer, who is drawn over it.
  to_flyer = pair(whom => rough_distance_to_figure(whom, poses.of(whom), offsets.of(whom)))
  to_a_flyer = min(to_flyer.galla, to_flyer.teo)
  if to_a_flyer <= outline { return Handle { flyer } }

  to_ghost = pair(whose => distance_to_ghost_or_track(performance, ghosts, whose, time, point))
  ghost = nearer(whose => to_ghost.of(whose))
  to_an_arc = min(distance_to_trail(arcs.galla, point), distance_to_trail(arcs.teo, point))
  if to_ghost.of(ghost) < min(to_a_flyer, to_an_arc) {
    Handle { flyer: ghost, is_ghost: true }
  } else {
    Handle { flyer }
  }
}

// The switch can be flipped in the middle of a drag, and then a ghost hands over to its flyer.
pub fn Handle.trail(self, performance: Performance, shown: Ghosts?) -> List<Step> {
  if @is_ghost and shown is some(ghosts) { return track(performance, ghosts, @flyer) }
  arc(performance, @flyer)
}

// A place that a press might mean, and how far the clock would have to jump to get there.
data Candidate { flyer: Flyer, distance: F64, jump: F64 }

// The clock only chooses among the places that are nearest.
fn nearest_flyer(arcs: Pair<List<Step>>, to_figure: Pair<F64>, time: F64, point: Point) -> Flyer {
  var candidates = List<Candidate>()
  for flyer in Flyer.all {
    candidates.push(Candidate { flyer, distance: to_figure.of(flyer), jump: 0.0 })
    for step in nearest_of_each_pass(arcs.of(flyer), point) {
      jump = (step.time_nearest(point) - time).abs()
      candidates.push(Candidate { flyer, distance: step.distance_to(point), jump })
    }
  }

  candidates.sort_by(place => place.distance)
  tied = candidates.filter(place => place.distance <= candidates[0].distance + tie)
  tied.min_by(place => place.jump)?.flyer else panic("nothing is nearest")
}

// A trail can pass a point more than once, and each time has a tile that comes nearest.
fn nearest_of_each_pass(steps: [Step], point: Point) -> List<Step> {
  distances = steps.map(step => step.distance_to(point))
  var nearest = List<Step>()
  for i, step in steps {
    neighbors = distances[max(i - 1, 0)..min(i + 2, steps.size)]
    if neighbors.min() == distances[i] { nearest.push(step) }
  }

  nearest
}

fn nearer(distance: fn(Flyer) -> F64) -> Flyer {
  if distance(:galla) <= distance(:teo) { :galla } else { :teo }
}

fn distance_to_ghost_or_track(
  performance: Performance,
  ghosts: Ghosts,
  flyer: Flyer,
  time: F64,
  point: Point,
) -> F64 {
  to_track = distance_to_trail(track(performance, ghosts, flyer), point)
  if time < F64(ghosts.start) { return to_track }

  offset = point - ghost_at(performance, ghosts, flyer, time)
  min(to_track, rough_distance_to_figure(flyer, ghost_pose_at(performance, flyer, time), offset))
}

fn distance_to_trail(steps: [Step], point: Point) -> F64 {
  steps.map(step => step.distance_to(point)).min() else panic("a trail has no tiles")
}

// The offset is from the figure's middle. The result is over 0 just where the figure isn't drawn.
fn distance_to_outline(flyer: Flyer, pose: Pose, offset: Point) -> F64 {
  in_pose = mirrored(flyer, offset)
  cuts = figure(flyer, pose).flat_map(layer => hand_cut(layer))
  (cuts.map(cut => cut.distance_to(in_pose)).min() else panic("a figure has no tiles")) - outline
}

// This allows a figure a little room all round, for choosing between a flyer and a ghost.
fn rough_distance_to_figure(flyer: Flyer, pose: Pose, offset: Point) -> F64 {
  in_pose = mirrored(flyer, offset)
  tiles = figure(flyer, pose).flat_map(layer => layer)
  tiles.map(tile => tile.rough_distance_to(in_pose)).min() else panic("a figure has no tiles")
}
