// The rules that hold only because of where the trapezes hang and how far the sliders go. They're
// false of scenes in general, so they're tried on every routine in place of a proof.
import /site/src/arrow { arrow_place }
import /site/src/framing { audience_frame, traveler_frame }
import /site/src/ghosts { ghosts_of }
import /site/src/miss { nearest_miss }
import /site/src/motion { Step, bar_at, drift, flyer_at }
import /site/src/performance { Performance }
import /site/src/physics { gravity }
import /site/src/point { Point }
import /site/src/rig { Flyer, Pair }
import /site/src/scene { Scene, Support }
import /site/src/space { Vector, centimeter, instants_per_second, meter }
import /site/src/timeline { Timeline, border_width }
import ./textbook { Snapshot, Spot, catch_instant, least_gap, least_shortfall, reach, shortfall }

// How far the page may be from the textbook, in meters. By the end of a long flight, moving in
// whole instants has cost it up to 3.8 mm, and counting in whole micrometers another 1.4.
const tolerance = 0.006

// A ghost flies on for seconds longer, so it strays farther.
const ghost_tolerance = 0.02

pub type Rule =
  | ropes_keep_their_length
  | held_bars_stay_in_hand
  | nobody_passes_a_free_bar
  | everyone_arrives
  | nobody_nears_the_floor
  | nobody_is_jolted
  | nobody_gains_energy
  | the_net_keeps_a_miss
  | a_miss_comes_to_rest
  | the_path_turns
  | the_border_has_room
  | the_whole_line_is_shown
  | the_arrow_keeps_off_the_line
  | the_ghosts_are_shown
  | the_pass_is_the_very_closest
  | a_miss_is_as_it_is_drawn
  | flyers_follow_the_textbook
  | bars_follow_the_textbook
  | catches_follow_the_textbook
  | misses_follow_the_textbook
  | the_gap_follows_the_textbook
  | ghosts_follow_the_textbook

pub fn broken_rules(performance: Performance, solos: Pair<[Snapshot]>) -> List<Rule> {
  Rule.all.filter(rule => not rule.holds(performance, solos))
}

fn Rule.holds(self, performance: Performance, solos: Pair<[Snapshot]>) -> Bool {
  scenes = performance.scenes
  last = scenes[performance.last_instant()]
  match self {
    :ropes_keep_their_length => always(scenes, rope_keeps_its_length)
    :held_bars_stay_in_hand => always(scenes, held_bar_is_in_hand)
    :nobody_passes_a_free_bar => always(scenes, takes_a_free_bar)
    :everyone_arrives => Flyer.all.all(flyer => last.has_arrived(flyer))
    :nobody_nears_the_floor => always(scenes, is_clear_of_the_floor)
    :nobody_is_jolted => nobody_is_jolted(scenes)
    :nobody_gains_energy => nobody_gains_energy(scenes)
    :the_net_keeps_a_miss => always(scenes, is_kept_by_the_net)
    :a_miss_comes_to_rest =>
      Flyer.all.all(flyer => performance.catches(flyer) or is_resting(last, flyer))
    :the_path_turns => path_turns(scenes)
    :the_border_has_room => border_has_room(performance)
    :the_whole_line_is_shown => Flyer.all.all(viewer => line_is_shown(performance, viewer))
    :the_arrow_keeps_off_the_line => Flyer.all.all(viewer => arrow_is_clear(performance, viewer))
    :the_ghosts_are_shown => ghosts_are_shown(performance)
    :the_pass_is_the_very_closest => pass_is_exact(performance)
    :a_miss_is_as_it_is_drawn => Flyer.all.all(flyer => miss_is_drawn(performance, flyer))
    :flyers_follow_the_textbook => always(scenes, (scene, flyer) => {
      scene.has_arrived(flyer) or is_at(scene.place(flyer), solos.of(flyer)[scene.instant].flyer)
    })
    :bars_follow_the_textbook => always(scenes, (scene, owner) => {
      is_caught = scene.supports.of(owner.partner()) == :far_bar
      is_caught or is_at(scene.bars.of(owner).at, solos.of(owner)[scene.instant].bar)
    })
    :catches_follow_the_textbook => Flyer.all.all(flyer => catch_agrees(scenes, flyer, solos))
    :misses_follow_the_textbook => Flyer.all.all(flyer => miss_agrees(performance, flyer, solos))
    :the_gap_follows_the_textbook => gap_agrees(performance, solos)
    :ghosts_follow_the_textbook => ghosts_agree(performance, solos)
  }
}

fn always(scenes: [Scene], holds: fn(Scene, Flyer) -> Bool) -> Bool {
  scenes.all(scene => holds(scene, :galla) and holds(scene, :teo))
}

fn rope_keeps_its_length(scene: Scene, owner: Flyer) -> Bool {
  rope = scene.bars.of(owner).at.minus(owner.pivot())
  (rope.length() - owner.trapeze_length).abs() < centimeter / 10
}

// Arms give a little after a catch.
fn held_bar_is_in_hand(scene: Scene, flyer: Flyer) -> Bool {
  if not scene.holds_a_bar(flyer) { return true }

  owner = if scene.supports.of(flyer) == :own_bar { flyer } else { flyer.partner() }
  scene.bars.of(owner).at.minus(scene.place(flyer)).length() < meter
}

// The claim on Scene.next leaves out the instant when the flyer lets go, and this doesn't.
fn takes_a_free_bar(scene: Scene, flyer: Flyer) -> Bool {
  if not scene.is_flying(flyer) or scene.supports.of(flyer.partner()) == :own_bar { return true }

  scene.bars.of(flyer.partner()).at.minus(scene.place(flyer)).length() > 90 * centimeter
}

fn is_clear_of_the_floor(scene: Scene, flyer: Flyer) -> Bool {
  scene.place(flyer).y > 80 * centimeter
}

// The push is read from how the flyer moves, as all of the change that gravity doesn't explain.
fn nobody_is_jolted(scenes: [Scene]) -> Bool {
  always(scenes[1..scenes.size - 1], (scene, flyer) => {
    step = scene.place(flyer).minus(scenes[scene.instant - 1].place(flyer))
    next_step = scenes[scene.instant + 1].place(flyer).minus(scene.place(flyer))
    next_step.minus(step).plus(Vector { y: gravity }).length()
      <= most_gs(scene.supports.of(flyer)) * gravity
  })
}

table most_gs(support: Support) -> Int {
  :own_bar => 3
  :nothing => 0
  :far_bar => 10
  :net     => 9
}

// Nobody ever has the speed to rise above their own perch, give or take a little spring in the
// arms.
fn nobody_gains_energy(scenes: [Scene]) -> Bool {
  always(scenes[1..scenes.size - 1], (scene, flyer) => {
    two_steps = scenes[scene.instant + 1].place(flyer).minus(scenes[scene.instant - 1].place(flyer))
    rise = (two_steps.x.pow(2) + two_steps.y.pow(2)) / (8 * gravity)
    scene.place(flyer).y + rise < scenes[0].place(flyer).y + 4 * centimeter
  })
}

// Nobody bounces out, or slides to the end.
fn is_kept_by_the_net(scene: Scene, flyer: Flyer) -> Bool {
  at = scene.place(flyer)
  scene.supports.of(flyer) != :net or (at.y <= 2 * meter and at.x.abs() < 11 * meter)
}

fn is_resting(scene: Scene, flyer: Flyer) -> Bool {
  body = scene.bodies.of(flyer)
  (body.at.y - 175 * centimeter).abs() < 3 * centimeter
    and body.velocity.length() * instants_per_second < meter / 2
}

// Whenever one or both hold a bar, the partner's path changes direction and not just pace.
fn path_turns(scenes: [Scene]) -> Bool {
  for i in 1..scenes.size - 1 {
    if not Flyer.all.any(flyer => scenes[i].holds_a_bar(flyer)) { continue }
    if turn(scenes, i) != 0 { continue }

    // The very middle of an S-bend can fall on an instant, and then the pace has to change.
    if turn(scenes, i - 1) * turn(scenes, i + 1) != -1 { return false }
    if step_to(scenes, i).length() == step_to(scenes, i + 1).length() { return false }
  }

  true
}

// It's 1 for a turn to the left, -1 for one to the right, and 0 for none.
fn turn(scenes: [Scene], i: Int) -> Int {
  (step, next_step) = (step_to(scenes, i), step_to(scenes, i + 1))
  (step.x * next_step.y - step.y * next_step.x).sign()
}

fn step_to(scenes: [Scene], i: Int) -> Vector {
  scenes[i].sighting(:galla).minus(scenes[i - 1].sighting(:galla))
}

// Each end needs some room too, for dragging through the rest of the performance.
fn border_has_room(performance: Performance) -> Bool {
  timeline = Timeline(performance)
  performance.shared_instants().all(instant => {
    timeline.x_at(F64(instant)) >= 30.0 and timeline.x_at(F64(instant + 1)) <= border_width - 30.0
  })
}

// This follows the claims on the line and on its frame into the picture's own centimeters, which
// are rounded.
fn line_is_shown(performance: Performance, viewer: Flyer) -> Bool {
  frame = traveler_frame(performance)
  gold = drift(performance, viewer).filter(tile => tile.metal == :gold)
  ends = gold.map(tile => tile.from) + gold.map(tile => tile.to)
  is_even = gold.all(tile => ((tile.to - tile.from) - (gold[0].to - gold[0].from)).length() < 1e-9)
  is_centered = frame.point_at(0.5, 0.5).length() < 1e-9
  has_room = ends.all(end => frame.grown(-99.999).has(end))
  is_tight = frame.height > 670.0 and not ends.all(end => frame.grown(-100.001).has(end))
  is_in_shape = (frame.width / frame.height).is_near(20.8 / 6.7, 1e-9)
  is_even and is_centered and is_in_shape and has_room and (is_tight or frame.height == 670.0)
}

// At the usual scale, the arrow's words are within 44 cm of their place, and its head is within
// 26 cm of a point 72 cm on. Both have to be in the picture, and off a line that's 28 cm wide.
fn arrow_is_clear(performance: Performance, viewer: Flyer) -> Bool {
  frame = traveler_frame(performance)
  size = frame.height / 670.0
  steps = drift(performance, viewer)
  gold = steps.filter(tile => tile.metal == :gold)
  steps.all(step => {
    words = arrow_place(frame, size, step.from, gold) else return true
    head = words.toward(step.from, 72.0 * size / (step.from - words).length())
    not frame.has(step.from) and [(words, 44.0), (head, 26.0)].all(((center, radius)) => {
      room = nearest_on_line(gold, center).map(((_, distance)) => distance) else F64.infinity()
      frame.grown(-radius * size).has(center) and room >= radius * size + 14.0
    })
  })
}

// This follows the claim on `audience_top` into the picture's own centimeters. A track is
// straight, so it's in the picture for the whole shared flight if both ends of that stretch are.
fn ghosts_are_shown(performance: Performance) -> Bool {
  frame = audience_frame(performance, ghosts_of(performance))
  ghosts = ghosts_of(performance) else return frame.height == 1130.0
  arrival = ghosts.start + performance.shared_instants().size
  ends = Flyer.all.flat_map(flyer => {
    [ghosts.start, arrival].map(instant => Point.of(ghosts.place(flyer, instant)))
  })

  has_room = ends.all(end => frame.grown(-99.999).has(end))
  is_tight = frame.height > 1130.0 and ends.any(end => end.y - frame.top < 100.001)
  is_on_the_floor = frame.point_at(0.5, 1.0).length() < 1e-9
  is_in_shape = (frame.width / frame.height).is_near(29.6 / 11.3, 1e-9)
  has_room and is_on_the_floor and is_in_shape and (is_tight or frame.height == 1130.0)
}

// When the gold line is nearest to a point, and how near that is.
fn nearest_on_line(gold: [Step], point: Point) -> (F64, F64)? {
  first = try gold.first()
  along = gold[gold.size - 1].to - first.from
  share = ((point - first.from).dot(along) / along.dot(along)).clamp(0.0, 1.0)
  off = first.from + along * share - point
  (F64(first.instant) + share * F64(gold.size), off.dot(off).sqrt())
}

// Their hands would meet if Galla saw Teo 150 cm ahead and 80 cm below. So they're closest where
// the gold line is nearest to that, and the gap is only rounded up to a micrometer.
fn pass_is_exact(performance: Performance) -> Bool {
  gold = drift(performance, :galla).filter(tile => tile.metal == :gold)
  pass = performance.closest_pass() else return gold.is_empty()
  (time, gap) = nearest_on_line(gold, Point(150.0, 80.0)) else return false
  pass.time().is_near(time, 1e-9)
    and -1e-9 <= F64(pass.gap) / 1e4 - gap <= 1e-4
    and pass.is_brush() == (gap <= 12.0)
}

// This follows the claims on a miss into the picture's own centimeters, at the time that a press
// shows. The flyer is in the air, and short of the bar by the figure or under a centimeter less.
fn miss_is_drawn(performance: Performance, flyer: Flyer) -> Bool {
  miss = nearest_miss(performance, flyer) else return true
  time = F64(miss.instant)
  to_the_bar = bar_at(performance, flyer.partner(), time) - flyer_at(performance, flyer, time)
  spare = F64(90 + miss.centimeters) - to_the_bar.dot(to_the_bar).sqrt()
  performance.scenes[miss.instant].is_flying(flyer) and -1e-9 <= spare < 1.0
}

fn is_at(place: Vector, spot: Spot, within: F64 = tolerance) -> Bool {
  spot.is_within(within, Spot { x: F64(place.x) / 1e6, y: F64(place.y) / 1e6 })
}

// The catch comes no sooner than it would with slightly longer arms, and no later than with
// slightly shorter ones. A miss counts as later than any catch.
fn catch_agrees(scenes: [Scene], flyer: Flyer, solos: Pair<[Snapshot]>) -> Bool {
  (own, partners, miss) = (solos.of(flyer), solos.of(flyer.partner()), Int.max_value())
  soonest = catch_instant(own, partners, reach + tolerance) else miss
  latest = catch_instant(own, partners, reach - tolerance) else miss
  caught = scenes.find_where(scene => scene.supports.of(flyer) == :far_bar) else miss
  soonest <= caught <= latest
}

// A slightly lower net could give a flyer one more chance, and a slightly higher one could take
// their last away. Having no chance counts as missing by more than any figure.
fn miss_agrees(performance: Performance, flyer: Flyer, solos: Pair<[Snapshot]>) -> Bool {
  if performance.catches(flyer) { return nearest_miss(performance, flyer) is none }

  (own, partners) = (solos.of(flyer), solos.of(flyer.partner()))
  least = least_shortfall(own, partners, -tolerance)
  most = least_shortfall(own, partners, tolerance)
  miss = nearest_miss(performance, flyer) else return most == F64.infinity()
  figure = F64(miss.centimeters) / 100.0
  least - tolerance <= figure < most + tolerance + 0.01
    and shortfall(own, partners, miss.instant) <= most + tolerance
}

fn gap_agrees(performance: Performance, solos: Pair<[Snapshot]>) -> Bool {
  gaps = performance.shared_instants().map(instant => least_gap(solos.galla, solos.teo, instant))
  least = gaps.min() else return performance.closest_pass() is none
  pass = performance.closest_pass() else return false
  (F64(pass.gap) / 1e6).is_near(least, 2.0 * tolerance)
}

// Each ghost is followed from the second cue to the very end.
fn ghosts_agree(performance: Performance, solos: Pair<[Snapshot]>) -> Bool {
  ghosts = ghosts_of(performance) else return performance.shared_instants().is_empty()
  cue = max(performance.routine.galla.release, performance.routine.teo.release)
  always(performance.scenes[cue..], (scene, flyer) => {
    expected = solos.of(flyer)[cue].ghost(scene.instant - cue) else return false
    is_at(ghosts.place(flyer, scene.instant), expected, within: ghost_tolerance)
  })
}
