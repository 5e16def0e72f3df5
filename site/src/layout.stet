// Where things stand in the picture, in its own units.

pub const width = 900.0
pub const height = 500.0

// The palm, the well and the camels stand on this line, behind the jars.
pub const yard_y = 305.0
pub const palm_x = 80.0
pub const well_x = 255.0
