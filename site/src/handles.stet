// What a press takes hold of in the audience's mosaic. Arcs and tracks all cross, so a drag keeps
// to the one that it began on.
import ./figure { figure, outline_width }
import ./ghosts { Ghosts }
import ./motion { Step, arc, draggable_track, flyer_at, ghost_at }
import ./performance { Performance }
import ./point { Point }
import ./pose { ghost_pose_at, mirrored, pose_at }
import ./rig { Flyer, Pair, pair }
import ./tiles { Layer, hand_cut }

// A ghost sets off from right behind its flyer, who is drawn over it. So no ghost can be taken this
// near a flyer, by the rough distance.
const room_against_ghosts = 4.5

// Places whose distances from a press differ by no more than this are equally near.
const tie = 10.0

pub data Handle { flyer: Flyer, is_ghost: Bool = false }

// A press takes a flyer who is seen there. Failing that it takes a ghost, if one is nearest, and
// otherwise the nearest flyer.
pub fn handle_at(performance: Performance, shown: Ghosts?, time: F64, point: Point) -> Handle {
  figures = pair(flyer => placed_flyer(performance, flyer, time))
  to_outlines = pair(flyer => figures.of(flyer).distance_to_outline(point))

  // They're drawn in this order, so the last is in front.
  if Flyer.all.last_where(flyer => to_outlines.of(flyer) <= 0.0) is some(seen) {
    return Handle { flyer: seen }
  }

  arcs = pair(flyer => arc(performance, flyer))
  if shown is some(ghosts) {
    to_ghosts = pair(whose => distance_to_ghost_or_track(performance, ghosts, whose, time, point))
    if ghost_taken(to_ghosts, figures, arcs, point) is some(whose) {
      return Handle { flyer: whose, is_ghost: true }
    }
  }

  Handle { flyer: nearest_flyer(arcs, to_outlines, time, point) }
}

// The switch can be flipped in the middle of a drag, and then a ghost hands over to its flyer.
pub fn Handle.trail(self, performance: Performance, shown: Ghosts?) -> List<Step> {
  if @is_ghost and shown is some(ghosts) { return draggable_track(performance, ghosts, @flyer) }
  arc(performance, @flyer)
}

// Whose ghost is nearer than the other, and than any flyer or arc.
fn ghost_taken(
  to_ghosts: Pair<F64>,
  flyers: Pair<PlacedFigure>,
  arcs: Pair<List<Step>>,
  point: Point,
) -> Flyer? {
  to_nearer_flyer = min(flyers.galla.rough_distance_to(point), flyers.teo.rough_distance_to(point))
  if to_nearer_flyer <= room_against_ghosts { return none }

  to_nearer_arc = min(distance_to_trail(arcs.galla, point), distance_to_trail(arcs.teo, point))
  whose: Flyer = if to_ghosts.galla <= to_ghosts.teo { :galla } else { :teo }
  if to_ghosts.of(whose) < min(to_nearer_flyer, to_nearer_arc) { whose } else { none }
}

// A place that a press might mean, and how far the clock would have to jump to get there.
data Candidate { flyer: Flyer, distance: F64, jump: F64 }

// The clock only chooses among the places that are nearest.
fn nearest_flyer(arcs: Pair<List<Step>>, to_outlines: Pair<F64>, time: F64, point: Point) -> Flyer {
  var candidates = List<Candidate>()
  for flyer in Flyer.all {
    candidates.push(Candidate { flyer, distance: to_outlines.of(flyer), jump: 0.0 })
    for step in nearest_of_each_pass(arcs.of(flyer), point) {
      jump = (step.time_nearest(point) - time).abs()
      candidates.push(Candidate { flyer, distance: step.distance_to(point), jump })
    }
  }

  candidates.sort_by(place => place.distance)
  tied = candidates.filter(place => place.distance <= candidates[0].distance + tie)
  tied.min_by(place => place.jump)?.flyer else panic("nothing is nearest")
}

// A trail can pass a point more than once, and each time has a tile that comes nearest.
fn nearest_of_each_pass(steps: [Step], point: Point) -> List<Step> {
  distances = steps.map(step => step.distance_to(point))
  var nearest = List<Step>()
  for i, step in steps {
    neighbors = distances[max(i - 1, 0)..min(i + 2, steps.size)]
    if neighbors.min() == distances[i] { nearest.push(step) }
  }

  nearest
}

fn distance_to_ghost_or_track(
  performance: Performance,
  ghosts: Ghosts,
  flyer: Flyer,
  time: F64,
  point: Point,
) -> F64 {
  to_track = distance_to_trail(draggable_track(performance, ghosts, flyer), point)
  if time < F64(ghosts.start) { return to_track }

  min(to_track, placed_ghost(performance, ghosts, flyer, time).rough_distance_to(point))
}

fn distance_to_trail(steps: [Step], point: Point) -> F64 {
  steps.map(step => step.distance_to(point)).min() else panic("a trail has no tiles")
}

// A figure's tiles, and where the picture has them.
data PlacedFigure { flyer: Flyer, middle: Point, layers: List<Layer> }

fn placed_flyer(performance: Performance, flyer: Flyer, time: F64) -> PlacedFigure {
  layers = figure(flyer, pose_at(performance, flyer, time))
  PlacedFigure { flyer, middle: flyer_at(performance, flyer, time), layers }
}

fn placed_ghost(performance: Performance, ghosts: Ghosts, flyer: Flyer, time: F64) -> PlacedFigure {
  layers = figure(flyer, ghost_pose_at(performance, flyer, time))
  PlacedFigure { flyer, middle: ghost_at(performance, ghosts, flyer, time), layers }
}

// This is over 0 just where the figure isn't drawn. It chooses between the two flyers.
fn PlacedFigure.distance_to_outline(self, point: Point) -> F64 {
  to_tiles = @least(point, (layer, at) => hand_cut(layer).map(cut => cut.distance_to(at)))
  to_tiles - outline_width / 2.0
}

// This takes each tile for the circle through its corners, which allows a figure a little room all
// round. It chooses between a flyer and a ghost, and between the two ghosts.
fn PlacedFigure.rough_distance_to(self, point: Point) -> F64 {
  @least(point, (layer, at) => layer.map(tile => tile.rough_distance_to(at)))
}

// The least of the distances to any layer's tiles, from the point as it lies in the figure's pose.
fn PlacedFigure.least(self, point: Point, distances: fn(Layer, Point) -> List<F64>) -> F64 {
  in_pose = mirrored(@flyer, point - @middle)
  @layers.flat_map(layer => distances(layer, in_pose)).min() else panic("a figure has no tiles")
}
