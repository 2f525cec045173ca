import ./geometry { center, slot_center }

test "a slot's cell is where the layout draws it" (layout: Layout, column: i8, row: i8) {
  cell = layout.hex_at(column, row) else panic("small slots are in range")
  expect center(cell, layout.orientation).is_at(slot_center(layout, column, row))
}

test Layout.hex_at {
  :odd_rows, 2, 3                              => Hex { q: 1, r: 3 }
  :even_rows, 2, 3                             => Hex { q: 0, r: 3 }
  :odd_columns, 3, 2                           => Hex { q: 3, r: 1 }
  :even_columns, -3, 2                         => Hex { q: -3, r: 3 }
  :slanted_rows, 2, 3                          => Hex { q: 2, r: 3 }
  :even_rows, Int.min_value(), Int.max_value() => none
}

test Layout.slot_of {
  :odd_rows, Hex { q: 1, r: 3 }      => Slot { column: 2, row: 3 }
  :even_columns, Hex { q: -3, r: 3 } => Slot { column: -3, row: 2 }
}
