// Shears, turns and mirrors values on hexagonal grids.

pub module

import ./hex
import ./layout

pub type Hex = hex.Hex
pub type Layout = layout.Layout
pub type Mirror = hex.Mirror
pub type Orientation = hex.Orientation
pub type Slot = layout.Slot
pub type Turn = hex.Turn
