// The mosaicist's stock of stone, and the ways of laying it.
import math { pi }
import random
import ./point { Point }

pub table Stone | hue: Int | saturation: Int | lightness: Int {
  night         | 232      | 52              | 17
  lapis         | 225      | 62              | 24
  azure         | 216      | 66              | 30
  starlight     | 212      | 45              | 66
  pine          | 178      | 55              | 12
  malachite     | 168      | 55              | 17
  jade          | 160      | 45              | 25
  wine          | 345      | 45              | 24
  porphyry      | 354      | 55              | 37
  ochre         | 38       | 55              | 48
  umber         | 22       | 40              | 24
  clay          | 24       | 42              | 52
  marble        | 42       | 30              | 72
  ivory         | 42       | 60              | 88
  silver        | 220      | 14              | 80
  skin          | 24       | 72              | 72
  coral         | 7        | 88              | 60
  turquoise     | 186      | 68              | 56
}

// A tile runs from one point to another, and is this wide across.
pub data Tile { from: Point, to: Point, width: F64, stone: Stone }

// This is measured from the circle through the tile's corners, so it's negative on the tile.
pub fn Tile.rough_distance_to(self, point: Point) -> F64 {
  (point - @from.toward(@to, 0.5)).length() - (@to - @from).length().hypot(@width) / 2.0
}

// Tiles that are set together, over any earlier layer.
pub type Layer = List<Tile>

pub fn square_tile(center: Point, size: F64, stone: Stone) -> Tile {
  half = Point(size / 2.0, 0.0)
  Tile { from: center - half, to: center + half, width: size, stone }
}

// A straight row of roughly square tiles. Each one's stone is picked by its place in the row.
pub fn course(from: Point, to: Point, size: F64, pick: fn(Int) -> Stone) -> List<Tile> {
  laid_along(share => from.toward(to, share), (to - from).length(), size, pick)
}

pub fn ring(center: Point, radius: F64, size: F64, pick: fn(Int) -> Stone) -> List<Tile> {
  // Each ring starts at an angle of its own, so that the joints don't line up.
  laid_along(
    share => center + Point.polar(radius, radius + share * 360.0),
    2.0 * pi * radius,
    size,
    pick,
  )
}

fn laid_along(
  path: fn(F64) -> Point,
  length: F64,
  size: F64,
  pick: fn(Int) -> Stone,
) -> List<Tile> {
  count = (length / size).round().to_int_clamped(low: 1)
  List.filled_by(count, i => {
    Tile {
      from: path(F64(i) / F64(count)),
      to: path(F64(i + 1) / F64(count)),
      width: size,
      stone: pick(i),
    }
  })
}

// A tile as it's drawn, with a shade of its own and each corner a little out of true.
pub type Cut { stone: Stone, lightness: Int, corners: [Point; 4] }

pub fn hand_cut(tiles: [Tile]) -> List<Cut> {
  var chance = random.new(30)
  var cuts = List<Cut>()
  for tile in tiles {
    lightness = tile.stone.lightness + (chance.below(3) - 1) * (2 + tile.stone.lightness / 20)
    across = Point.polar(tile.width / 2.0, (tile.to - tile.from).angle() + 90.0)
    var corners = [tile.from + across, tile.to + across, tile.to - across, tile.from - across]
    for edit corner in corners {
      corner += Point(chance.float() - 0.5, chance.float() - 0.5) * (tile.width * 0.14)
    }

    cuts.push(Cut { stone: tile.stone, lightness, corners })
  }

  cuts
}

// It's 0 on the tile, where the point is on the same side of every edge.
pub fn Cut.distance_to(self, point: Point) -> F64 {
  var distance = F64.infinity(), edges_to_the_left = 0
  for i, from in @corners {
    to = @corners[(i + 1) % 4]
    distance = min(distance, point.distance_to_line(from, to))
    if (to - from).turned(90.0).dot(point - from) > 0.0 { edges_to_the_left += 1 }
  }

  if edges_to_the_left is 0 | 4 { 0.0 } else { distance }
}

// All the tiles of one color as one SVG path, since thousands of elements would be slow to draw.
pub data Patch { stone: Stone, lightness: Int, outline: Text }

pub fn set_in_mortar(tiles: [Tile]) -> List<Patch> {
  var outlines = Map<(Stone, Int), Text>()
  for cut in hand_cut(tiles) {
    edit outline = outlines.get_or_insert((cut.stone, cut.lightness), "")
    outline.add("M")
    for corner in cut.corners { outline.add("{corner.rounded()} ") }
    outline.add("z")
  }

  outlines.map((color, outline) => Patch { stone: color.0, lightness: color.1, outline })
}

expect course(Point(0.0, 0.0), Point(40.0, 0.0), 21.0, _ => :jade).map(tile => tile.to.x)
  == [20.0, 40.0]

expect ring(Point(0.0, 0.0), 100.0, 10.0, _ => :jade).size == 63
