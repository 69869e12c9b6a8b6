// How the page writes its measurements.
import ./approach { Share }
import ./dials { Dial }
import ./performance { Pass }
import ./rig { Flyer }
import ./scene { Scene }
import ./space { centimeter, instants_per_second, meter }

pub fn seconds(instants: Int) -> Text {
  "{(F64(instants) / F64(instants_per_second)).to_fixed(2)} s"
}

pub fn setting(dial: Dial, reading: Int) -> Text {
  if dial == :height { "{reading / 10}.{reading % 10} m" } else { seconds(reading) }
}

// A gap is rounded up, so that a near miss never reads as close enough.
pub fn hands(closest: Pass?) -> Text {
  pass = closest else return "never pass"
  if pass.is_brush() { "brush" } else { "{pass.gap.ceil_div(centimeter)} cm apart" }
}

pub fn what_is_seen(scene: Scene, viewer: Flyer) -> Text {
  if scene.both_fly() {
    return "Both are falling. {viewer.partner().title} floats by at a steady {pace(scene)}."
  }

  fallen = Flyer.all.filter(flyer => scene.supports.of(flyer) == :net)
  if not fallen.is_empty() {
    return "The net has {fallen.map(flyer => flyer.title).join(" and ")}."
  }

  holding = match Flyer.all.filter(flyer => scene.holds_a_bar(flyer)) {
    [holder] => "{holder.title} holds a bar"
    else => "Both hold a bar"
  }

  "{holding}. The path bends and the pace changes: {pace(scene)}."
}

// How fast each saw the other move, over the instant just gone.
fn pace(scene: Scene) -> Text {
  step = scene.bodies.teo.velocity.minus(scene.bodies.galla.velocity).length()
  "{(F64(step * instants_per_second) / F64(meter)).to_fixed(1)} m/s"
}

expect seconds(87) == "1.74 s"
expect hands(Pass { instant: 0, share: Share { part: 0, whole: 1 }, gap: 120_000 }) == "brush"
expect hands(Pass { instant: 0, share: Share { part: 0, whole: 1 }, gap: 120_001 }) == "13 cm apart"
