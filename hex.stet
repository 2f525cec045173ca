// Slanted coordinates, and what a turn or a mirror does to a single cell.

// This leaves room to add and subtract a few coordinates without overflow.
pub const max_distance = 1 << 60

// A cell in slanted (axial) coordinates. The r axis points 60 degrees clockwise of the q axis.
pub data Hex { q: Int, r: Int } where is_in_range(q, r)

// Whether (q, r) is at most max_distance steps from (0, 0). No turn or mirror changes that.
pub fn is_in_range(q: Int, r: Int) -> Bool {
  -max_distance <= q <= max_distance
    and -max_distance <= r <= max_distance
    and -max_distance <= q + r <= max_distance
}

// The same for claims, whose numbers have no limit.
pub spec fn is_cell(q: Int, r: Int) -> Bool {
  max(max(q.abs(), r.abs()), (q + r).abs()) <= max_distance
}

// How the hexagons sit on a map that has north at the top. With pointy tops they line up in rows,
// and q runs east. With flat tops they line up in columns, and r runs south.
pub type Orientation = pointy_top | flat_top

// The pair of compass directions that a mirror swaps.
pub type Mirror = east_west | north_south

// A number of clockwise turns of 60 degrees.
pub type Turn = Int where 0 <= it < 6

// Returns none if the cell would be more than 2^60 steps from (0, 0).
pub fn Hex.at(q: Int, r: Int) -> Hex? {
  if is_in_range(q, r) { Hex { q, r } } else { none }
}

// The number of steps between two cells, which is 1 for neighbors.
pub fn Hex.distance(self, other: Hex) -> Int {
  (q, r) = (other.q - @q, other.r - @r)
  max(max(q.abs(), r.abs()), (q + r).abs())
}

// Turns clockwise about (0, 0), by 60 degrees for each turn. A negative count goes the other way.
pub fn Hex.turned(self, turns: Int) -> Hex {
  match turns.floor_mod(6) {
    0 => self
    1 => Hex { q: -@r, r: @q + @r }
    2 => Hex { q: -@q - @r, r: @q }
    3 => Hex { q: -@q, r: -@r }
    4 => Hex { q: @r, r: -@q - @r }
    else => Hex { q: @q + @r, r: -@q }
  }
}

// Reflects in a line through (0, 0).
pub fn Hex.mirrored(self, mirror: Mirror, orientation: Orientation) -> Hex {
  match (orientation, mirror) {
    (:pointy_top, :east_west) => Hex { q: -@q - @r, r: @r }
    (:pointy_top, :north_south) => Hex { q: @q + @r, r: -@r }
    (:flat_top, :east_west) => Hex { q: -@q, r: @q + @r }
    (:flat_top, :north_south) => Hex { q: @q, r: -@q - @r }
  }
}

// Adds steps * r to q for pointy tops, and steps * q to r for flat ones. Returns none if the cell
// would end up more than 2^60 steps from (0, 0).
pub fn Hex.sheared(self, steps: Int, orientation: Orientation) -> Hex? {
  spec q = if orientation == :pointy_top { @q + steps * @r } else { @q }
  spec r = if orientation == :flat_top { @r + steps * @q } else { @r }

  claim (result is none) == not is_cell(q, r)
  claim if result is some(moved) { moved.q == q and moved.r == r }

  match orientation {
    :pointy_top => Hex.at(try @q.checked_add(try steps.checked_mul(@r)), @r)
    :flat_top => Hex.at(@q, try @r.checked_add(try steps.checked_mul(@q)))
  }
}

// Adds a step to q and r. Returns none if the cell would end up more than 2^60 steps from (0, 0).
pub fn Hex.moved(self, q: Int, r: Int) -> Hex? {
  claim (result is none) == not is_cell(@q + q, @r + r)
  claim if result is some(moved) { moved.q == @q + q and moved.r == @r + r }

  Hex.at(try @q.checked_add(q), try @r.checked_add(r))
}

// Gives a cell's column in a map's storage as q, and its row as r. A map with flat tops is stored
// transposed. That makes every layout a plain shift of the stored rows, so a source with staggered
// columns needs one transpose and not two.
pub fn stored(orientation: Orientation, cell: Hex) -> Hex {
  if orientation == :flat_top { Hex { q: cell.r, r: cell.q } } else { cell }
}

// The cell that a map stores in a column and row.
pub fn cell_stored_at(orientation: Orientation, column: Int, row: Int) -> Hex {
  if orientation == :flat_top { Hex { q: row, r: column } } else { Hex { q: column, r: row } }
}
