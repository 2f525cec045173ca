// Generated maps, as rectangles of cells in reading order.
import random
import ./hexmap { HexMap, Layout }

pub type Outline = full | one_hole | speckled | sparse | disk | ring | diagonal | islands

// The sides go past two bands of 32 rows. No two cells have the same value, and the
// values often include a real zero.
pub data Sample { width: Side, height: Side, outline: Outline, seed: u8 }
pub type Side = Int where 0 <= it <= 70

pub fn Sample.cells(self) -> List<Int?> {
  var rng = random.new(@seed), cells = List<Int?>()
  hole = rng.below(@width * @height + 1)
  for row in 0..@height {
    for column in 0..@width {
      from_middle = (2 * column - @width).pow(2) + (2 * row - @height).pow(2)
      is_present = match @outline {
        :full => true
        :one_hole => cells.size != hole
        :speckled => rng.below(3) > 0
        :sparse => rng.below(20) == 0
        :disk => from_middle <= @width * @height
        :ring => @width * @height / 2 <= from_middle <= @width * @height
        :diagonal => (column - row).abs() <= 1

        // The gaps are on both sides of the width at which a row is parted.
        :islands => column % (39 + Int(@seed) % 5) < 9 and row % (39 + Int(@seed) % 4) < 9
      }

      cells.push(if is_present { cells.size - Int(@seed) } else { none })
    }
  }

  cells
}

pub fn Sample.map(self, source: Layout) -> HexMap<Int> {
  HexMap.from_cells(source, @width, @height, @cells())
}
