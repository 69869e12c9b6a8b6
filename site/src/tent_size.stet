// The tent's size, in centimeters.
pub const tent_width = 2960
pub const tent_height = 1130

// A column stands at each side. These are measured from the middle of the floor.
pub const column_width = 96.0
pub const column_middle = F64(tent_width) / 2.0 - column_width / 2.0
pub const column_inner_face = column_middle - column_width / 2.0
