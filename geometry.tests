// Ordinary plane geometry, for tests to compare the package's integer arithmetic with.
import ./hex { Hex, Orientation }
import ./layout { Layout }

// Neighbors' centers are 1 apart.
pub data Point { east: F64, north: F64 }

pub fn center(cell: Hex, orientation: Orientation) -> Point {
  (q, r, pitch) = (F64(cell.q), F64(cell.r), F64(0.75).sqrt())
  match orientation {
    :pointy_top => Point { east: q + r / 2.0, north: -r * pitch }
    :flat_top => Point { east: q * pitch, north: -r - q / 2.0 }
  }
}

pub fn Point.turned_clockwise(self, degrees: F64) -> Point {
  (sine, cosine) = (degrees.to_radians().sin(), degrees.to_radians().cos())
  Point { east: @east * cosine + @north * sine, north: @north * cosine - @east * sine }
}

pub fn Point.is_at(self, other: Point) -> Bool {
  (@east - other.east).abs() < 1e-9 and (@north - other.north).abs() < 1e-9
}

// Where a slot's hexagon is drawn, going by the layout's name. Slot (0, 0) is at the origin.
pub fn slot_center(layout: Layout, column: Int, row: Int) -> Point {
  (x, y, pitch) = (F64(column), F64(row), F64(0.75).sqrt())
  (odd_row, odd_column) = (F64(row & 1), F64(column & 1))
  match layout {
    :odd_rows => Point { east: x + odd_row / 2.0, north: -y * pitch }
    :even_rows => Point { east: x - odd_row / 2.0, north: -y * pitch }
    :slanted_rows => Point { east: x + y / 2.0, north: -y * pitch }
    :odd_columns => Point { east: x * pitch, north: -y - odd_column / 2.0 }
    :even_columns => Point { east: x * pitch, north: -y + odd_column / 2.0 }
    :slanted_columns => Point { east: x * pitch, north: -y - x / 2.0 }
  }
}
