// How the page writes its measurements.
import ./dials { Dial }
import ./performance { Pass }
import ./space { centimeter, instants_per_second }

pub fn seconds(instants: Int) -> Text {
  "{(F64(instants) / F64(instants_per_second)).to_fixed(2)} s"
}

pub fn setting(dial: Dial, reading: Int) -> Text {
  if dial == :height { "{reading / 10}.{reading % 10} m" } else { seconds(reading) }
}

// A gap is rounded up, so that a near miss never reads as close enough.
pub fn hands(closest: Pass?) -> Text {
  pass = closest else return "never pass"
  if pass.is_brush() { "brush" } else { "{pass.gap.ceil_div(centimeter)} cm apart" }
}

expect seconds(87) == "1.74 s"
expect hands(Pass { instant: 0, tenths: 0, gap: 120_000 }) == "brush"
expect hands(Pass { instant: 0, tenths: 0, gap: 120_001 }) == "13 cm apart"
