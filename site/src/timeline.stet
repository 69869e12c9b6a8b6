// Where each time falls along the border. The shared instants sit in the middle, a tile's width
// each, and the rest of the performance is squeezed into what's left on either side.
import ./performance { Performance }

pub const border_width = 960.0
pub const tile_width = 10.0

pub type Timeline { first_shared: F64, tile_count: F64, end: F64 }

pub fn Timeline.new(performance: Performance) -> Timeline {
  Timeline {
    first_shared: F64(performance.second_release()),
    tile_count: F64(performance.shared_instants().size),
    end: F64(performance.last_instant()),
  }
}

pub fn Timeline.x_at(self, time: F64) -> F64 { convert(time, @times(), @places()) }
pub fn Timeline.time_at(self, x: F64) -> F64 { convert(x, @places(), @times()) }

fn Timeline.times(self) -> [F64; 4] { [0.0, @first_shared, @first_shared + @tile_count, @end] }

fn Timeline.places(self) -> [F64; 4] {
  margin = (border_width - @tile_count * tile_width) / 2.0
  [0.0, margin, border_width - margin, border_width]
}

// Carries a value from one scale to another, whose marks stand for the same moments.
fn convert(value: F64, from: [F64; 4], to: [F64; 4]) -> F64 {
  above = from.find_where(mark => mark > value) else return to[3]
  if above == 0 { return to[0] }

  share = (value - from[above - 1]) / (from[above] - from[above - 1])
  to[above - 1] + (to[above] - to[above - 1]) * share
}
