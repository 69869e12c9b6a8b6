// How the page writes its measurements.
import ./approach { Share }
import ./dials { Dial }
import ./ghosts { Ghosts }
import ./miss { Miss }
import ./performance { Pass }
import ./rig { Flyer }
import ./scene { Scene }
import ./space { centimeter, instants_per_second, meter }

pub fn seconds(instants: Int) -> Text {
  "{(F64(instants) / F64(instants_per_second)).to_fixed(2)} s"
}

pub fn setting(dial: Dial, reading: Int) -> Text {
  if dial == :height { "{reading / 10}.{reading % 10} m" } else { seconds(reading) }
}

// A gap is rounded up, so that a near miss never reads as close enough.
pub fn hands(closest: Pass?) -> Text {
  pass = closest else return "never pass"
  if pass.is_brush() { "brush" } else { "{pass.gap.ceil_div(centimeter)} cm apart" }
}

pub fn misses_by(miss: Miss) -> Text {
  if miss.centimeters < 100 { return "misses by {miss.centimeters} cm" }

  "misses by {meters(miss.centimeters * centimeter)}"
}

pub fn what_is_seen(scene: Scene, viewer: Flyer) -> Text {
  if scene.both_fly() {
    return "Both are falling. {viewer.partner().title} floats by at a steady {pace(scene)}."
  }

  fallen = Flyer.all.filter(flyer => scene.supports.of(flyer) == :net)
  if not fallen.is_empty() {
    return "The net has {fallen.map(flyer => flyer.title).join(" and ")}."
  }

  holding = match Flyer.all.filter(flyer => scene.holds_a_bar(flyer)) {
    [holder] => "{holder.title} holds a bar"
    else => "Both hold a bar"
  }

  "{holding}. The path bends and the pace changes: {pace(scene)}."
}

// How fast each saw the other move, over the instant just gone.
fn pace(scene: Scene) -> Text {
  step = scene.bodies.teo.velocity.minus(scene.bodies.galla.velocity).length()
  "{(F64(step * instants_per_second) / F64(meter)).to_fixed(1)} m/s"
}

pub fn how_far_fallen(routines_ghosts: Ghosts?, scene: Scene) -> Text {
  ghosts = routines_ghosts else return "They are never in the air together, so there are no ghosts."
  if scene.instant < ghosts.start { return "The ghosts set off when both have let go." }

  match Flyer.all.filter(flyer => scene.is_flying(flyer)) {
    [] => "Nobody is in the air. The ghosts fly on."
    [flyer] => {
      whose = if flyer == :galla { "her" } else { "his" }
      "Only {flyer.title} is still falling, {meters(ghosts.fall(flyer, scene))} below {whose} ghost."
    }
    else => "Both have fallen {meters(ghosts.fall(:galla, scene))} below their ghosts."
  }
}

// To the nearest centimeter, with halves up. A second's fall is exactly 4.905 m.
fn meters(length: Int) -> Text {
  centimeters = (length + centimeter / 2) / centimeter
  "{centimeters / 100}.{(centimeters % 100).zero_pad(2)} m"
}

expect [0, 4_904_999, 4_905_000, 9_995_000].map(meters) == ["0.00 m", "4.90 m", "4.91 m", "10.00 m"]
expect seconds(87) == "1.74 s"
expect hands(Pass { instant: 0, share: Share { part: 0, whole: 1 }, gap: 120_000 }) == "brush"
expect hands(Pass { instant: 0, share: Share { part: 0, whole: 1 }, gap: 120_001 }) == "13 cm apart"

expect [1, 99, 100, 102].map(centimeters => misses_by(Miss { instant: 0, centimeters }))
  == ["misses by 1 cm", "misses by 99 cm", "misses by 1.00 m", "misses by 1.02 m"]
