// The quick way to list a small neighborhood that lies within a map's spans. Its rows are copied
// side by side with vectors, and the list is then written from that copy, in order.
import ./band { Band }
import ./hex { Hex }
import ./marks { Word, each_lane, has_lane, holes_at, lane_of, side }
import ./order { Order }
import ./rows { Rows, cell_of }

// Up to this radius, the marks for a row fit in a word.
pub const max_radius = side / 2 - 1
pub const scratch_size = side * side

// Rows are copied this many values at a time.
const vector = 4

pub type SmallRadius = Int where 0 <= it <= max_radius
pub type ScratchIndex = Int where 0 <= it < scratch_size

// Where a neighborhood's rows are stored. Nothing else is valid unless is_found is true.
pub type Patch<T: Plain + Addable> {
  pub readonly is_found: Bool,
  pub readonly radius: SmallRadius,

  // For each row, the values from its first cell on, and a bit for each hole.
  rows: [[T]; side],
  holes: [Word; side],

  // A bit for each row that has any holes.
  rows_with_holes: Word,
}

// Whether a patch that has been found has the cells around a center.
pub spec fn Patch.is_at(self, map: Rows<T>, center: Hex) -> Bool {
  opaque

  not @is_found
    or (has_rows(@rows, @holes, @radius, map, center, 2 * @radius + 1)
      and flags_rows(@rows_with_holes, @holes, 2 * @radius + 1))
}

// The number of cells in row y of a hexagon.
spec fn row_size(radius: Int, y: Int) -> Int { radius + 1 + min(y, 2 * radius - y) }

spec fn has_rows<T: Plain + Addable>(
  rows: [[T]; side],
  holes: [Word; side],
  radius: Int,
  map: Rows<T>,
  center: Hex,
  count: Int,
) -> Bool {
  every y in 0..min(count, side) {
    is_row(
      rows[y],
      holes[y],
      row_size(radius, y),
      map,
      center.q - min(y, radius),
      center.r - radius + y,
    )
  }
}

spec fn is_row<T: Plain + Addable>(
  values: [T],
  holes: Word,
  count: Int,
  map: Rows<T>,
  left: Int,
  row: Int,
) -> Bool {
  opaque

  count <= values.size
    and (every x in count..side { not has_lane(holes, x) })
    and every x in 0..count {
      identical(map.at(left + x, row), if has_lane(holes, x) { none } else { some(values[x]) })
    }
}

spec fn flags_rows(flags: Word, holes: [Word; side], count: Int) -> Bool {
  every y in 0..side { has_lane(flags, y) == (y < count and holes[y] != 0) }
}

pub fn Patch.new(radius: SmallRadius) -> Patch<T> {
  Patch { is_found: false, radius, rows: [[]; side], holes: [0; side], rows_with_holes: 0 }
}

// Every row is copied with as many vectors as the longest needs, so that no loop's count varies.
fn stride(radius: SmallRadius) -> Int { (2 * radius / vector + 1) * vector }

// Where cell x of row y is copied to.
pub spec fn scratch_at(radius: Int, y: Int, x: Int) -> Int { scratch_row(radius, y) + x }

spec fn scratch_row(radius: Int, y: Int) -> Int {
  opaque

  y * ((2 * radius / vector + 1) * vector)
}

// Where the cell at an offset from the center is copied to.
pub fn scratch_index(offset: Hex, radius: SmallRadius) -> ScratchIndex {
  claim result == scratch_at(radius, offset.r + radius, offset.q + min(offset.r + radius, radius))

  (offset.r + radius) * stride(radius) + offset.q + radius - max(-offset.r, 0)
}

// Looks for a span that holds each of the rows around a center, and prefetches their values.
internal fn Patch.find(edit self, map: Rows<T>, center: Hex) {
  from map
  proved require map.is_valid()
  claim @is_at(map, center) and @radius == old @radius

  @is_found = false
  (radius, width, top) = (@radius, stride(@radius), center.r - @radius)
  if not (map.shape.has_row(top) and map.shape.has_row(center.r + radius)) { return }
  var index = map.shape.band_index(top), rows_with_holes: Word = 0
  var band: read Band = map.shape.bands[index], values = map.values[index][..]
  for y in 0..2 * radius + 1 {
    invariant not @is_found
      and index == map.shape.band_at(top + max(y - 1, 0))
      and 0 <= index < map.values.size
    invariant identical(band, map.shape.bands[index]) and identical(values, map.values[index])
    invariant has_rows(@rows, @holes, radius, map, center, y)
      and flags_rows(rows_with_holes, @holes, y)

    if y > 0 and lane_of(top + y) == 0 {
      index += 1
      band = map.shape.bands[index]
      values = map.values[index][..]
    }

    prove index == map.shape.band_at(top + y)
    (left, count) = (center.q - min(y, radius), radius + 1 + min(y, 2 * radius - y))
    span = band.span_from(lane_of(top + y), left) else return
    if left < span.start or left + count > span.end { return }
    at = span.at + (left - span.start)
    row = values.slice(at, at + width) else return
    row.prefetch(0)
    row.prefetch(width / 2)
    row.prefetch(width - 1)
    holes = holes_at(band.marks, at, count)
    prove every x in 0..count {
      identical(map.at(left + x, top + y), if has_lane(holes, x) { none } else { some(row[x]) })
    } by {
      cell_of(map, left + x, top + y)
    }

    @rows[y] = row
    @holes[y] = holes
    rows_with_holes |= Word(holes != 0) << y
  }

  (@is_found, @rows_with_holes) = (true, rows_with_holes)
}

// Writes a patch that has been found. The map and the center are those that `find` was given.
internal simd fn Patch.list(
  self,
  order: Order,
  edit scratch: [T; scratch_size],
  edit cells: [T?],
  map: Rows<T>,
  center: Hex,
) {
  require cells.size == order.sources.size
  proved require @is_found, @is_at(map, center), order.is_valid(@radius)
  claim order.lists(map, center, cells, old cells)

  proof unfold @is_at(map, center)
  @copy_rows(edit scratch)
  gather(scratch, order.sources, edit cells)
  prove every y in 0..=2 * @radius {
    every x in row_size(@radius, y)..side { not has_lane(@holes[y], x) }
  } by {
    unfold is_row(
      @rows[y],
      @holes[y],
      row_size(@radius, y),
      map,
      center.q - min(y, @radius),
      center.r - @radius + y,
    )
  }

  @clear_holes(order, edit cells)
  prove every p, step in order.steps {
    identical(cells[p], map.at(center.q + step.q, center.r + step.r))
  } by {
    y = step.r + @radius
    x = step.q + min(y, @radius)
    prove 0 <= y <= 2 * @radius and 0 <= x < row_size(@radius, y) and x < stride(@radius)
  }
}

// Whether the first values of a row are in the copy.
spec fn Patch.is_copied(self, scratch: [T], y: Int, count: Int) -> Bool {
  0 <= y < side and every x in 0..count {
    identical(scratch.get(scratch_at(@radius, y, x)), @rows[y].get(x))
  }
}

inline fn Patch.copy_rows(self, edit scratch: [T; scratch_size]) {
  claim every y in 0..=2 * @radius { @is_copied(scratch, y, stride(@radius)) }

  width = stride(@radius)
  for part in 0..width / vector {
    x = part * vector
    for y in 0..2 * @radius + 1 {
      invariant every k in 0..=2 * @radius {
        @is_copied(scratch, k, if k < y { x + vector } else { x })
      }

      values = @rows[y][x..][..vector]
      edit copied = scratch[y * width + x..][..vector]
      for k in 0..vector { copied[k] = values[k] }
    }
  }
}

inline fn gather<T: Plain>(scratch: [T; scratch_size], sources: [ScratchIndex], edit cells: [T?]) {
  // After the center, a list has a multiple of six cells.
  proved require cells.size == sources.size, cells.size % 6 == 1
  claim every p, source in sources { identical(cells[p], some(scratch[source])) }

  cells[0] = scratch[sources[0]]
  for group in 0..cells.size / 6 {
    at = 1 + 6 * group
    for k in 0..6 { cells[at + k] = scratch[sources[at + k]] }
  }
}

spec fn Patch.is_hole(self, step: Hex) -> Bool {
  y = step.r + @radius
  0 <= y < side and has_lane(@holes[y], step.q + min(y, @radius))
}

inline fn Patch.clear_holes(self, order: Order, edit cells: [T?]) {
  proved require order.is_valid(@radius), cells.size == order.steps.size
  proved require flags_rows(@rows_with_holes, @holes, 2 * @radius + 1)
  proved require every y in 0..=2 * @radius {
    every x in row_size(@radius, y)..side { not has_lane(@holes[y], x) }
  }

  claim every p, step in order.steps {
    identical(cells[p], if @is_hole(step) { none } else { (old cells)[p] })
  }

  each_lane(@rows_with_holes, y => {
    invariant every p, step in order.steps {
      identical(
        cells[p],
        if step.r + @radius < y and @is_hole(step) { none } else { (old cells)[p] },
      )
    }

    (q, r) = (-min(y, @radius), y - @radius)
    targets = order.targets(@radius, q, r, @radius + 1 + min(y, 2 * @radius - y))
    order.clear(targets, q, r, @holes[y], edit cells)
  })
}
