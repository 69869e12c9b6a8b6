// The shape of the net, which gives under whoever is in it.
import ./physics { net_height }
import ./point { Point }
import ./space { centimeter }
import ./tent_size { column_inner_face }

const knots = 60
const mesh_depth = 34.0

// From a flyer's middle to the cord that they lie on.
const half_body = 16.0

// How far to each side of a flyer the net is pulled down.
const dip_width = 420.0

// The top cord, the bottom cord, and the two that cross between them.
pub fn cords(flyers: [Point]) -> List<List<Point>> {
  patterns: List<[F64; 2]> = [[0.0, 0.0], [1.0, 1.0], [0.0, 1.0], [1.0, 0.0]]
  patterns.map(pattern => List.filled_by(knots + 1, knot => {
    x = column_inner_face * (2.0 * F64(knot) / F64(knots) - 1.0)
    Point(x, top_cord(x, flyers) + pattern[knot % 2] * mesh_depth)
  }))
}

fn top_cord(x: F64, flyers: [Point]) -> F64 {
  level = half_body - F64(net_height / centimeter)
  var sag = 0.0
  for flyer in flyers {
    away = min((x - flyer.x).abs() / dip_width, 1.0)
    sag = max(sag, (flyer.y + half_body - level) * (1.0 - away * away).powi(3))
  }

  level + sag
}

expect top_cord(0.0, [Point(0.0, -600.0)]) == -184.0
expect top_cord(300.0, [Point(0.0, -600.0), Point(300.0, -120.0)]) == -104.0
expect top_cord(-300.0, [Point(300.0, -120.0)]) == -184.0
