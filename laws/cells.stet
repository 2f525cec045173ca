// What turns, mirrors, shears and layouts do to single cells.
part of proved

pub proof fn turns_keep_neighbors(a: Hex, b: Hex, turns: Int) {
  claim a.turned(turns).distance(b.turned(turns)) == a.distance(b)
}

pub proof fn six_turns_restore_a_cell(cell: Hex) {
  claim cell.turned(1).turned(1).turned(1).turned(1).turned(1).turned(1) == cell
}

// A function that left every cell alone would obey the two laws above, but not this one.
pub proof fn a_turn_is_sixty_degrees(cell: Hex) {
  claim cell.turned(1).distance(cell) == cell.distance(Hex { q: 0, r: 0 })
}

pub proof fn turns_add_up(cell: Hex, first: i32, second: i32) {
  claim cell.turned(first).turned(second) == cell.turned(Int(first) + second)
}

pub proof fn mirrors_keep_neighbors(a: Hex, b: Hex, mirror: Mirror, orientation: Orientation) {
  claim a.mirrored(mirror, orientation).distance(b.mirrored(mirror, orientation)) == a.distance(b)
}

pub proof fn two_mirrors_restore_a_cell(cell: Hex, mirror: Mirror, orientation: Orientation) {
  claim cell.mirrored(mirror, orientation).mirrored(mirror, orientation) == cell
}

pub proof fn a_shear_can_be_undone(cell: Hex, steps: i32, orientation: Orientation) {
  claim if cell.sheared(steps, orientation) is some(moved) {
    moved.sheared(-Int(steps), orientation) == cell
  }
}

pub proof fn every_cell_has_its_own_slot(layout: Layout, cell: Hex) {
  claim layout.hex_at(layout.slot_of(cell).column, layout.slot_of(cell).row) == cell
}

pub proof fn every_slot_has_its_own_cell(layout: Layout, column: Int, row: Int) {
  claim if layout.hex_at(column, row) is some(cell) { layout.slot_of(cell) == Slot { column, row } }
}

pub proof fn layouts_keep_neighbors(layout: Layout, a: Hex, b: Hex) {
  claim (a.distance(b) == 1) == slots_touch(layout, layout.slot_of(a), layout.slot_of(b))
}

// Whether two slots' hexagons share an edge when they're drawn as the layout's name says.
spec fn slots_touch(layout: Layout, a: Slot, b: Slot) -> Bool {
  (a_line, a_halves) = drawn_at(layout, a)
  (b_line, b_halves) = drawn_at(layout, b)
  (lines, halves) = ((a_line - b_line).abs(), (a_halves - b_halves).abs())
  (lines == 0 and halves == 2) or (lines == 1 and halves == 1)
}

// The straight line of hexagons that a slot is in, and how many half cells along it.
spec fn drawn_at(layout: Layout, slot: Slot) -> (Int, Int) {
  match layout {
    :odd_rows => (slot.row, 2 * slot.column + slot.row.floor_mod(2))
    :even_rows => (slot.row, 2 * slot.column - slot.row.floor_mod(2))
    :slanted_rows => (slot.row, 2 * slot.column + slot.row)
    :odd_columns => (slot.column, 2 * slot.row + slot.column.floor_mod(2))
    :even_columns => (slot.column, 2 * slot.row - slot.column.floor_mod(2))
    :slanted_columns => (slot.column, 2 * slot.row + slot.column)
  }
}
