// Which cells a map has, in bands of rows.
part shape_rules, proofs/shape

import parallel
import ./band { Band, Span, Window, last_row, row_ends, rows_in_order }
import ./marks { Word, has_lane, lane_of, side, word_of }
import ./slide { RowMove, Slide, column_before }

// The rows top..bottom, of which the first and last have cells. Both are 0 if there are none.
pub data Shape { top: Int = 0, bottom: Int = 0, cell_count: Int = 0, bands: List<Band> = [] }

// Rows are grouped in bands as bits are in words, so a row's place in its band is lane_of(row).
pub fn band_of(row: Int) -> Int { word_of(row) }

// Builds the bands that hold the rows top..bottom, on all cores, and drops empty ones at the ends.
pub inline fn Shape.of(top: Int, bottom: Int, make_band: pure fn(Int) -> Band) -> Shape {
  if top >= bottom { return Shape {} }
  first = band_of(top)
  trimmed(first, parallel.filled_by(band_of(bottom - 1) + 1 - first, i => make_band(first + i)))
}

fn trimmed(first_band: Int, take bands: List<Band>) -> Shape {
  proved require every band in bands { band.is_valid() }
  claim result.is_valid()
  claim every i, band in result.bands {
    0 <= band_of(result.top) + i - first_band < bands.size
      and identical(band, bands[band_of(result.top) + i - first_band])
  }

  claim every row: Int {
    every column: Int {
      index = row.floor_div(side) - first_band
      result.has(column, row)
        == (0 <= index < bands.size and bands[index].has(row.floor_mod(side), column))
    }
  }

  spec all = bands

  first = bands.find_where(band => not band.spans.is_empty()) else return Shape {}
  last = bands.find_last_where(band => not band.spans.is_empty()) else first
  top = (first_band + first) * side + bands[first].first_lane()
  bottom = (first_band + last) * side + bands[last].last_lane() + 1
  proof if first == last and top >= bottom {
    rows_in_order(all[first], (bottom - 1).floor_mod(side) + 1, top.floor_mod(side))
  }

  bands.truncate(last + 1)
  bands.remove_range(0, first)
  shape = Shape { top, bottom, cell_count: bands.sum(band => band.cell_count), bands }

  shape
}

pub fn Shape.rectangle(width: Size, height: Size) -> Shape {
  claim result.is_valid()
  claim every row: Int {
    every column: Int {
      result.has(column, row) == (0 <= row < height and 0 <= column < width)
    }
  }

  claim every i, band in result.bands {
    band.is_rectangle(band_of(result.top) + i, 0, height, 0, width)
  }

  if width == 0 { return Shape {} }
  Shape.of(0, height, number => Band.rectangle(number, 0, height, 0, width))
}

// The position in `bands` of a row's band.
pub fn Shape.band_index(self, row: Int) -> Int { band_of(row) - band_of(@top) }

// The row in the first lane of the band at a position in `bands`.
pub fn Shape.first_row(self, index: Int) -> Int { (band_of(@top) + index) * side }

pub fn Shape.has_row(self, row: Int) -> Bool { @top <= row < @bottom }

// Any row may be asked for. One that's beyond the shape has no spans.
pub fn Shape.row(self, row: Int) -> [Span] {
  if not @has_row(row) { return [] }
  @bands[@band_index(row)].row(lane_of(row))
}

// The columns of a row's first and last cells, or none if it has none.
internal inline fn Shape.ends_of(self, row: Int) -> (Int, Int)? {
  proved require @is_valid(), @has_row(row)
  claim if result is some((first, last)) { @has(first, row) and @has(last, row) }
  claim every column: Int {
    if @has(column, row) { result is some((first, last)) and first <= column <= last }
  }

  spec band = @bands[@band_at(row)]
  proof if not band.is_empty_row(row.floor_mod(side)) { row_ends(band, row.floor_mod(side)) }
  spans = @row(row)
  last = try spans.last()
  (spans[0].start, last.end - 1)
}

// A row's first stored cell that's in a column or after it. Any row may be asked for.
internal inline fn Shape.stored_from(self, column: Int, row: Int) -> Int? {
  proved require @is_valid()
  claim if result is some(first) { column <= first }
  claim every x: Int {
    if column <= x and @has(x, row) { result is some(first) and first <= x }
  }

  if not @has_row(row) { return none }
  span = try @bands[@band_index(row)].span_from(lane_of(row), column)
  max(span.start, column)
}

// A word's worth of cells of any row, from the column `left` on.
internal inline fn Shape.window(self, left: Int, row: Int) -> Window {
  proved require @is_valid()
  claim every x in 0..side {
    has_lane(result.present, x) == @has(left + x, row)
      and (not @has(left + x, row) or @stored_index(left + x, row) == result.at + x)
  } by {
    in_band(self, left + x, row)
  }

  if not @has_row(row) { return Window {} }
  @bands[@band_index(row)].window(lane_of(row), left)
}

// Slides each row along by its own distance. No value has to move.
internal fn Shape.shifted_in_place(take self, slide: Slide) -> Shape {
  proved require @is_valid()
  claim result.is_valid() and result.top == @top and result.bands.size == @bands.size
  claim every i, band in result.bands { band.stored_size() == @bands[i].stored_size() }
  claim every row: Int {
    every column: Int {
      result.has(column, row) == @has(column - slide.distance(row), row)
        and result.stored_index(column, row) == @stored_index(column - slide.distance(row), row)
    }
  }

  spec before = self
  for row in @top..@bottom {
    invariant every i, band in @bands {
      band.is_valid()
        and band.stored_size() == before.bands[i].stored_size()
        and band.cell_count == before.bands[i].cell_count
        and band.row_starts == before.bands[i].row_starts
    }

    invariant every i, band in @bands {
      every lane in 0..side {
        every column: Int {
          y = before.row_in(i, lane)
          from = if before.top <= y < row { column - slide.distance(y) } else { column }
          band.stored_index(lane, column) == before.bands[i].stored_index(lane, from)
            and band.has(lane, column) == before.bands[i].has(lane, from)
        }
      }
    }

    (step, index) = (slide.of_row(row), @band_index(row))
    @bands[index].shift_row(lane_of(row), step)
  }

  prove @is_trimmed()

  prove every row: Int {
    every column: Int {
      @has(column, row) == before.has(column - slide.distance(row), row)
        and @stored_index(column, row) == before.stored_index(column - slide.distance(row), row)
    }
  } by {
    in_band(self, column, row)
    in_band(before, column - slide.distance(row), row)
  }

  self
}

// The first column that has a cell of the rows top..bottom, and the column after the last.
internal fn Shape.columns(self, top: Int, bottom: Int) -> (Int, Int)? {
  proved require @is_valid()
  claim if result is some((left, right)) { left < right }
  claim every row in top..bottom {
    every column: Int {
      if @stored_index(column, row) >= 0 {
        result is some((left, right)) and left <= column < right
      }
    }
  }

  proof stores_only_its_rows(self)
  var left = Int.max_value(), right = Int.min_value()
  for row in max(top, @top)..min(bottom, @bottom) {
    invariant every y in top..row {
      every column: Int {
        if @stored_index(column, y) >= 0 { left <= column < right }
      }
    }

    spec band = @bands[@band_at(row)]
    proof if not band.is_empty_row(row.floor_mod(side)) { row_ends(band, row.floor_mod(side)) }
    spans = @row(row)
    if spans.is_empty() { continue }
    left = min(left, spans[0].start)
    right = max(right, spans[spans.size - 1].end)
  }

  if left < right { (left, right) } else { none }
}

// Builds a new shape, with each cell where a move takes it.
internal fn Shape.rearranged_copy(self, move: RowMove) -> Shape {
  proved require @is_valid()
  claim result.is_valid()
  claim every i, band in result.bands { @is_moved_band(move, band, band_of(result.top) + i) }
  claim every row: Int {
    every column: Int { result.has(column, row) == @has_after(move, column, row) }
  }

  (top, bottom) = if move.flips { (1 - @bottom, 1 - @top) } else { (@top, @bottom) }
  Shape.of(top + move.down, bottom + move.down, number => @moved_band(move, number))
}

fn Shape.moved_band(self, move: RowMove, number: Int) -> Band {
  proved require @is_valid()
  claim result.is_valid() and @is_moved_band(move, result, number)
  claim every lane in 0..side {
    every column: Int {
      result.has(lane, column) == @has_after(move, column, number * side + lane)
    }
  } by {
    (x, y) = move.origin(column, number * side + lane)
    in_band(self, x, y)
  }

  var band = Band {}, backward = List<Word>()
  for lane in 0..side {
    invariant every y in 0..lane {
      row = move.origin_row(number * side + y)
      @is_moved_to(row, move.slide.distance(row), move.reverses, band, y)
    }

    band.start_row(lane)
    row = move.source_row(number * side + lane)
    if not @has_row(row) { continue }
    (from, step) = (@bands[@band_index(row)], move.slide.of_row(row))
    if move.reverses {
      band.add_reversed(lane, from, lane_of(row), step, edit backward)
    } else {
      band.add_shifted(lane, from, lane_of(row), step)
    }

    proof last_row(band, lane)
  }

  band.counted()
}
