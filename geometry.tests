// Ordinary plane geometry, for tests to compare the package's integer arithmetic with.
import ./hex { Hex, Orientation }

// Neighbors' centers are 1 apart.
pub data Point { east: F64, north: F64 }

pub fn center(cell: Hex, orientation: Orientation) -> Point {
  (q, r, pitch) = (F64(cell.q), F64(cell.r), F64(0.75).sqrt())
  match orientation {
    :pointy_top => Point { east: q + r / 2.0, north: -r * pitch }
    :flat_top => Point { east: q * pitch, north: -r - q / 2.0 }
  }
}

pub fn Point.turned_clockwise(self, degrees: F64) -> Point {
  (sine, cosine) = (degrees.to_radians().sin(), degrees.to_radians().cos())
  Point { east: @east * cosine + @north * sine, north: @north * cosine - @east * sine }
}

pub fn Point.is_at(self, other: Point) -> Bool {
  (@east - other.east).abs() < 1e-9 and (@north - other.north).abs() < 1e-9
}
