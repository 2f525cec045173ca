// The quick way to list a small neighborhood that lies within a map's spans. Its rows are copied
// side by side with vectors, and the list is then written from that copy, in order.
import ./band { Band }
import ./hex { Hex }
import ./marks { Word, each_lane, lane_of, lanes, side, word_at }
import ./rows { Rows }

// Up to this radius, the marks for a row fit in a word.
pub const max_radius = side / 2 - 1
pub const scratch_size = side * side

// Rows are copied this many values at a time.
const vector = 4

pub type SmallRadius = Int where 0 <= it <= max_radius
pub type ScratchIndex = Int where 0 <= it < scratch_size

// Where a neighborhood's rows are stored. Nothing else is valid unless is_found is true.
pub type Patch<T: Plain + Addable> {
  pub readonly is_found: Bool,
  radius: SmallRadius,

  // For each row, the values from its first cell on, and a bit for each hole.
  rows: [[T]; side],
  holes: [Word; side],

  // A bit for each row that has any holes.
  rows_with_holes: Word,
}

pub fn Patch.new(radius: SmallRadius) -> Patch<T> {
  Patch { is_found: false, radius, rows: [[]; side], holes: [0; side], rows_with_holes: 0 }
}

// Every row is copied with as many vectors as the longest needs, so that no loop's count varies.
fn stride(radius: SmallRadius) -> Int { (2 * radius / vector + 1) * vector }

// Where the cell at an offset from the center is copied to.
pub fn scratch_index(offset: Hex, radius: SmallRadius) -> ScratchIndex {
  (offset.r + radius) * stride(radius) + offset.q + radius - max(-offset.r, 0)
}

// Looks for a span that holds each of the rows around a center, and prefetches their values.
pub fn Patch.find(edit self, map: Rows<T>, center: Hex) {
  from map

  @is_found = false
  (radius, width, top) = (@radius, stride(@radius), center.r - @radius)
  if not (map.shape.has_row(top) and map.shape.has_row(center.r + radius)) { return }
  var index = map.shape.band_index(top), rows_with_holes: Word = 0
  var band: read Band = map.shape.bands[index], values = map.values[index][..]
  for y in 0..=2 * radius {
    if y > 0 and lane_of(top + y) == 0 {
      index += 1
      band = map.shape.bands[index]
      values = map.values[index][..]
    }

    (left, count) = (center.q - min(y, radius), radius + 1 + min(y, 2 * radius - y))
    span = band.span_from(lane_of(top + y), left) else return
    if left < span.start or left + count > span.end { return }
    at = span.at + (left - span.start)
    row = values.slice(at, at + width) else return
    row.prefetch(0)
    row.prefetch(width / 2)
    row.prefetch(width - 1)
    holes = ~word_at(band.marks, at) & lanes(0, count)
    @rows[y] = row
    @holes[y] = holes
    rows_with_holes |= Word(holes != 0) << y
  }

  (@is_found, @rows_with_holes) = (true, rows_with_holes)
}

// Writes a patch that has been found. `sources` has the scratch_index of each position's cell, and
// `positions` goes the other way, from the square of cells around the center.
pub simd fn Patch.list(
  self,
  sources: [ScratchIndex],
  positions: [Int],
  edit scratch: [T; scratch_size],
  edit cells: [T?],
) {
  require cells.size == sources.size

  width = stride(@radius)
  for x in 0..width by vector {
    for y in 0..=2 * @radius {
      part = @rows[y][x..][..vector]
      edit copied = scratch[y * width + x..][..vector]
      for k in 0..vector { copied[k] = part[k] }
    }
  }

  // After the center, a list has a multiple of six cells.
  cells[0] = scratch[sources[0]]
  for at in 1..cells.size - 5 by 6 {
    for k in 0..6 { cells[at + k] = scratch[sources[at + k]] }
  }

  each_lane(@rows_with_holes, y => {
    first = y * (2 * @radius + 1) + max(@radius - y, 0)
    each_lane(@holes[y], x => { cells[positions[first + x]] = none })
  })
}
