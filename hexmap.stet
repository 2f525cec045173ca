// Shears, turns and mirrors values on hexagonal grids.

pub module

import ./hex

pub type Hex = hex.Hex
pub type Mirror = hex.Mirror
pub type Orientation = hex.Orientation
pub type Turn = hex.Turn
