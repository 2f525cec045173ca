// How far each row of a map slides along itself.
import ./layout { Layout, shift, stagger }

pub type Slide =
  | along(Int)          // Every row slides by this many cells.
  | shear(Int)          // Row r slides by r times this many cells.
  | to_slots(Layout)    // From slanted coordinates to a layout's slots.
  | from_slots(Layout)  // And back again.

pub const no_slide = Slide.shear(0)

pub inline fn Slide.of_row(self, row: Int) -> Int {
  claim result == @distance(row)

  match self {
    :along(cells) => cells
    :shear(steps) => steps * row
    :to_slots(layout) => shift(layout, row)
    :from_slots(layout) => -shift(layout, row)
  }
}

// The same for claims, in which nothing overflows.
pub spec fn Slide.distance(self, row: Int) -> Int {
  opaque

  match self {
    :along(cells) => cells
    :shear(steps) => steps * row
    :to_slots(layout) => stagger(layout, row)
    :from_slots(layout) => -stagger(layout, row)
  }
}
