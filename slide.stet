// How far each row of a map slides along itself.
import ./layout { Layout, shift }

pub type Slide =
  | shear(Int)          // Row r slides by r times this many cells.
  | to_slots(Layout)    // From slanted coordinates to a layout's slots.
  | from_slots(Layout)  // And back again.

pub const no_slide = Slide.shear(0)

pub inline fn Slide.of_row(self, row: Int) -> Int {
  match self {
    :shear(steps) => steps * row
    :to_slots(layout) => shift(layout, row)
    :from_slots(layout) => -shift(layout, row)
  }
}
