// What the calls in hexmap.stet can fail with.
part of hexmap

// A source's width and height are negative, or don't multiply to its number of cells.
pub data WrongSize { width: Int, height: Int, cell_count: Int }

WrongSize is Shown {
  fn text(self) -> Text {
    "{@cell_count} cells can't make a grid {@width} wide and {@height} high"
  }
}

// A map with pointy tops was asked for in a layout of columns, or one with flat tops in a layout of
// rows. That would move north by 30 degrees, so it takes a call of with_orientation first.
pub data WrongOrientation { layout: Layout }

WrongOrientation is Shown {
  fn text(self) -> Text {
    "{@layout} needs a map whose orientation is {@layout.orientation}"
  }
}

// A shear would have taken this cell more than 2^60 steps from (0, 0).
pub data TooFar { cell: Hex }

TooFar is Shown {
  fn text(self) -> Text { "the shear would take ({@cell.q}, {@cell.r}) out of range" }
}

// Reading a source at this place would have put a cell more than 2^60 steps from (0, 0).
pub data PlacedTooFar { left: Int, top: Int }

PlacedTooFar is Shown {
  fn text(self) -> Text {
    "a source at column {@left} and row {@top} would have a cell out of range"
  }
}

// A move by this step would have taken a cell more than 2^60 steps from (0, 0).
pub data MovedTooFar { q: Int, r: Int }

MovedTooFar is Shown {
  fn text(self) -> Text { "a move by ({@q}, {@r}) would take a cell out of range" }
}

// Two of the pairs were for this cell. If there are several, it's the first that a map would list.
pub data RepeatedCell { cell: Hex }

RepeatedCell is Shown {
  fn text(self) -> Text { "({@cell.q}, {@cell.r}) is listed twice" }
}

// Two maps can't be combined until with_orientation has given them the same tops.
pub data DifferentTops {}

DifferentTops is Shown {
  fn text(self) -> Text { "one map has pointy tops, and the other has flat ones" }
}

// The first cell, as a map would list them, in which two joined maps have different values.
pub data Clash { cell: Hex }

Clash is Shown {
  fn text(self) -> Text { "the maps have different values at ({@cell.q}, {@cell.r})" }
}

// The first cell, as a map would list them, whose sum or difference doesn't fit the map's type.
pub data Overflow { cell: Hex }

Overflow is Shown {
  fn text(self) -> Text { "the result at ({@cell.q}, {@cell.r}) doesn't fit its type" }
}
