// The ranges that generated tests draw their numbers from.
pub type Percent = Int where 0 <= it <= 100

// How far a pointer is to one side of a place, in centimeters.
pub type Within60Cm = Int where -60 <= it <= 60
pub type Within100Cm = Int where -100 <= it <= 100
