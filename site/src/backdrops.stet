// The still parts of the mosaics, after the vaults of Ravenna.
import random
import ./point { Frame, Point }
import ./tent_size { column_middle, column_width, tent_height, tent_width }
import ./tiles { Layer, Stone, Tile, course, ring, square_tile }

const side = F64(tent_width) / 2.0
const top = -F64(tent_height)
const meeting_place = Point(0.0, -620.0)

pub fn tent(frame: Frame) -> List<Layer> {
  sky = ripples(frame, meeting_place, 23.0, [:azure, :lapis, :lapis, :night])
  columns = column(-column_middle) + column(column_middle)
  behind: List<Layer> = [sky, stars(), ground(), valance(), columns]
  behind + crowd()
}

// What's round the tent, when the picture has drawn back from it.
pub fn night_sky(frame: Frame) -> List<Layer> {
  sky = ripples(frame, frame.point_at(0.5, 0.5), 26.0, [:lapis, :night, :night, :night])
  places = [(0.04, 0.12), (0.09, 0.52), (0.03, 0.8), (0.14, 0.24), (0.23, 0.08), (0.33, 0.2)]
  starry = places.flat_map(((across, down)) => {
    star(frame.point_at(across, down)) + star(frame.point_at(1.0 - across, down))
  })

  [sky, starry]
}

pub const pool_tile = 100.0 / 6.0

// The ground that the traveler's pale rings are set in.
pub fn pool(frame: Frame) -> Layer {
  ripples(frame, Point {}, pool_tile, [:malachite, :malachite, :pine, :pine])
}

// Fills a frame with rings, which shade from the first stone to the last by mixing them.
fn ripples(frame: Frame, center: Point, size: F64, stones: [Stone]) -> List<Tile> {
  var chance = random.new(1)
  var tiles: List<Tile> = [square_tile(center, size, stones[0])]
  count = (frame.width * 0.55 / size).to_int_clamped()
  for i in 1..=count {
    depth = F64(i * stones.size) / F64(count) - 0.5
    tiles += ring(
      center,
      F64(i) * size,
      size,
      _ => stones[(depth + chance.float()).to_int_clamped(0, stones.size - 1)],
    )
  }

  tiles.filter(tile => frame.grown(size).has(tile.from))
}

pub fn edging(frame: Frame) -> List<Tile> {
  corners = [(0.0, 0.0), (1.0, 0.0), (1.0, 1.0), (0.0, 1.0)].map(((x, y)) => frame.point_at(x, y))
  var tiles = List<Tile>()
  for i, corner in corners {
    tiles += course(corner, corners[(i + 1) % 4], 16.0, at => if at % 4 == 0 {
      :marble
    } else {
      :porphyry
    })
  }

  tiles
}

// The stars keep clear of the middle, where the arcs cross.
fn stars() -> List<Tile> {
  var tiles = List<Tile>()
  for row in 0..4 {
    for place in -7..=7 {
      center = Point(F64(place) * 175.0, -930.0 + F64(row) * 205.0)
      is_in_the_way = place.abs() <= 4 and row is 1 | 2
      if (place + row) % 2 == 0 and not is_in_the_way { tiles += star(center) }
    }
  }

  tiles
}

fn star(center: Point) -> List<Tile> {
  rays = List.filled_by(8, i => {
    (angle, length) = (F64(i) * 45.0, if i % 2 == 0 { 36.0 } else { 26.0 })
    Tile {
      from: center + Point.polar(10.0, angle),
      to: center + Point.polar(length, angle),
      width: 8.0,
      stone: :starlight,
    }
  })

  rays + [square_tile(center, 14.0, :marble)]
}

fn ground() -> List<Tile> {
  var tiles = List<Tile>()
  for row, stone in [Stone.pine, :pine, :malachite, :malachite, :jade] {
    y = -11.0 - F64(row) * 23.0
    tiles += course(Point(-side - F64(row) * 9.0, y), Point(side, y), 23.0, _ => stone)
  }

  tiles
}

// A row of spectators, who all look up at the place where the flyers meet.
fn crowd() -> List<Layer> {
  cloths = [Stone.wine, :azure, :ochre, :lapis, :porphyry]
  locks = [Stone.umber, :starlight, :umber, :ochre, :night, :umber, :wine]
  var robes = List<Tile>(), faces = List<Tile>(), pupils = List<Tile>()
  for i in 0..23 {
    head = Point(F64(i - 11) * 118.0, -70.0 - F64(i * i % 5) * 3.0)
    for radius in [8.0, 22.0, 36.0, 50.0] {
      robes += ring(head + Point(0.0, 82.0), radius, 14.0, _ => cloths[i % cloths.size])
    }

    faces += face(head, locks[i % locks.size])
    gaze = Point.polar(4.0, (meeting_place - head).angle())
    for x in [-14.0, 14.0] {
      pupils.push(square_tile(head + Point(x, -6.0) + gaze, 7.0, :night))
    }
  }

  [robes, faces, pupils]
}

fn face(head: Point, hair: Stone) -> List<Tile> {
  features: List<Tile> = [
    Tile { from: head + Point(0.0, -30.0), to: head + Point(0.0, 18.0), width: 56.0, stone: :clay },
    Tile { from: head + Point(0.0, 18.0), to: head + Point(0.0, 31.0), width: 36.0, stone: :clay },
    square_tile(head + Point(-14.0, -6.0), 17.0, :marble),
    square_tile(head + Point(14.0, -6.0), 17.0, :marble),
    square_tile(head + Point(0.0, 17.0), 11.0, :porphyry),
  ]
  features
    + ring(head, 33.0, 15.0, _ => hair).filter(tile => max(tile.from.y, tile.to.y) < head.y + 16.0)
}

// A column with a white stripe wound round it.
fn column(x: F64) -> List<Tile> {
  stripes = [Stone.marble, :marble, :porphyry, :porphyry, :porphyry, :wine]
  size = column_width / 4.0
  var tiles = List<Tile>()
  for strip in 0..4 {
    at = x + (F64(strip) - 1.5) * size * x.sign()
    tiles += course(Point(at, 0.0), Point(at, top), size, i => stripes[(i + strip) % 6])
  }

  tiles
}

// The scallops are spaced so that each trapeze hangs from the tip of one.
fn valance() -> List<Tile> {
  var tiles = List<Tile>()
  for scallop in -9..=9 {
    center = Point(F64(scallop) * 165.0, top)
    for i, stone in [Stone.marble, :wine, :porphyry, :porphyry, :ochre] {
      tiles += ring(center, 9.0 + F64(i) * 17.0, 17.0, _ => stone)
        .filter(tile => tile.from.y > center.y - 20.0)
    }
  }

  tiles
}
