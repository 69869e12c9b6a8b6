// How the page writes its measurements.
import ./space { instants_per_second }

pub fn seconds(instants: Int) -> Text {
  "{(F64(instants) / F64(instants_per_second)).to_fixed(2)} s"
}

expect seconds(87) == "1.74 s"
