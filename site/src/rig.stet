// The two flyers, their trapezes, and the four choices that make up a routine.
import ./space { Vector, centimeter }

pub const pivot_height = 1050 * centimeter

// How far it is from a flyer's middle to a bar that they hang from, or can just catch.
pub const reach = 90 * centimeter

// Facing is 1 for the flyer who crosses from left to right, and -1 for the other.
pub table Flyer | title: Str | facing: Int | trapeze_length: Int {
  galla         | "Galla"    | 1           | 530 * centimeter
  teo           | "Teo"      | -1          | 590 * centimeter
}

pub fn Flyer.partner(self) -> Flyer {
  if self == :galla { :teo } else { :galla }
}

// Where the flyer's own trapeze hangs from.
pub fn Flyer.pivot(self) -> Vector { Vector { x: -@facing * 660 * centimeter, y: pivot_height } }

// How far from the pivot the middle of whoever hangs from this flyer's trapeze is.
pub fn Flyer.full_stretch(self) -> Int { @trapeze_length + reach }

// From a flyer's middle to the hand that they hold out in the air. Galla's trapeze is the shorter,
// so she reaches down, and Teo reaches up.
pub fn Flyer.outstretched_hand(self) -> Vector {
  Vector { x: 75 * centimeter, y: -40 * centimeter }.scaled(@facing, 1)
}

// Where the flyer's middle is on the perch, with the ropes already taut.
pub fn Flyer.start(self, height: Height) -> Vector {
  drop = pivot_height - height * 10 * centimeter
  back = (@full_stretch() * @full_stretch() - drop * drop).isqrt()
  @pivot().minus(Vector { x: @facing * back, y: drop })
}

// One of something for each flyer.
pub data Pair<T> { galla: T, teo: T }

pub fn pair<T>(make: fn(Flyer) -> T) -> Pair<T> { Pair { galla: make(:galla), teo: make(:teo) } }

pub fn Pair.of(self, flyer: Flyer) -> edit T {
  if flyer == :galla { @galla } else { @teo }
}

// Heights are in tenths of a meter above the floor.
pub const lowest_perch = 75
pub const highest_perch = 95
pub type Height = Int where lowest_perch <= it <= highest_perch

// A release is in instants since the two left their perches together.
pub const earliest_release = 75
pub const latest_release = 125
pub type Release = Int where earliest_release <= it <= latest_release

pub data Part { height: Height, release: Release }
pub type Routine = Pair<Part>

pub fn routine_of(galla: (Height, Release), teo: (Height, Release)) -> Routine {
  Pair {
    galla: Part { height: galla.0, release: galla.1 },
    teo: Part { height: teo.0, release: teo.1 },
  }
}

// What they have flown for thirty years.
pub const usual_routine = routine_of((95, 98), (86, 100))

// Galla hangs 6.2 m from a pivot that's 6.6 m left of the middle, and √(6.2² − 3²) is 5.426.
expect Flyer.galla.start(75) == Vector { x: -12_025_863, y: 7_500_000 }
expect Flyer.teo.start(95) == Vector { x: 13_326_068, y: 9_500_000 }
