// The laws that relate several calls. This file is only here for its proofs.
import ./hex { Hex, Mirror, Orientation }

pub proof fn turns_keep_neighbors(a: Hex, b: Hex, turns: Int) {
  claim a.turned(turns).distance(b.turned(turns)) == a.distance(b)
}

pub proof fn six_turns_restore_a_cell(cell: Hex) {
  claim cell.turned(1).turned(1).turned(1).turned(1).turned(1).turned(1) == cell
}

// A function that left every cell alone would obey the two laws above, but not this one.
pub proof fn a_turn_is_sixty_degrees(cell: Hex) {
  claim cell.turned(1).distance(cell) == cell.distance(Hex { q: 0, r: 0 })
}

pub proof fn turns_add_up(cell: Hex, first: i32, second: i32) {
  claim cell.turned(first).turned(second) == cell.turned(Int(first) + second)
}

pub proof fn mirrors_keep_neighbors(a: Hex, b: Hex, mirror: Mirror, orientation: Orientation) {
  claim a.mirrored(mirror, orientation).distance(b.mirrored(mirror, orientation)) == a.distance(b)
}

pub proof fn two_mirrors_restore_a_cell(cell: Hex, mirror: Mirror, orientation: Orientation) {
  claim cell.mirrored(mirror, orientation).mirrored(mirror, orientation) == cell
}
