// Which bands of a transpose's source have cells for each band of its result. A transpose visits
// only those, so that it doesn't pay for the area between a map's cells.
import parallel
import ./band { locate, row_bounds, span_cells }
import ./marks { side }
import ./shape { Shape, band_of, in_band, row_before }
import ./slide { Slide }

// The rows start..end of the result.
data Extent { start: Int, end: Int } where start < end

// The bands first..end of the source.
pub data Run { first: Int, end: Int }

pub spec fn Run.has(self, index: Int) -> Bool { @first <= index < @end }

// The result's rows, and for each of its bands, the runs that reach it.
pub data Reach { top: Int, bottom: Int, runs: List<List<Run>> }

// Unlike an `every` over Ints, one over these has no limits.
pub spec data Cell { x: Int, y: Int }

// Whether a row of the result is listed as having cells from the source's band `index`.
pub spec fn Reach.has(self, row: Int, index: Int) -> Bool {
  @top <= row < @bottom and is_listed(@runs, row.floor_div(side) - @top.floor_div(side), index)
}

spec fn is_listed(runs: [List<Run>], n: Int, index: Int) -> Bool {
  0 <= n < runs.size and is_in_runs(runs[n], index)
}

pub spec fn is_in_runs(runs: [Run], index: Int) -> Bool {
  opaque

  any run in runs { run.has(index) }
}

pub spec fn Reach.is_in_order(self) -> Bool {
  every runs in @runs { are_apart(runs) }
}

// Whether some runs are in order, with at least one band between each two.
pub spec fn are_apart(runs: [Run]) -> Bool {
  (every run in runs { run.first < run.end })
    and every k in 1..runs.size { runs[k - 1].end < runs[k].first }
}

// The source's rows are shifted, and its columns become rows, whose order may then be reversed.
internal fn Reach.of(from: Shape, slide: Slide, flips: Bool) -> Reach {
  proved require from.is_valid()
  claim result.is_in_order()
  claim every row: Int {
    every column: Int {
      if from.has(column, row) {
        result.has(row_before(column + slide.distance(row), flips), from.band_at(row))
      }
    }
  }

  extents = parallel.filled_by(from.bands.size, index => extents_of(from, slide, flips, index))
  (top, bottom) = rows_of(extents) else return Reach { top: 0, bottom: 0, runs: [] }
  var runs = List.filled(band_of(bottom - 1) + 1 - band_of(top), List<Run>())
  for index, reached in extents {
    for extent in reached {
      for n in band_of(extent.start) - band_of(top)..band_of(extent.end - 1) + 1 - band_of(top) {
        add_band(edit runs[n], index)
      }
    }
  }

  Reach { top, bottom, runs }
}

// The rows of the result that one band of the source reaches. They're in no order, and may overlap.
fn extents_of(from: Shape, slide: Slide, flips: Bool, index: Int) -> List<Extent> {
  (band, top) = (from.bands[index], from.first_row(index))
  var extents = List<Extent>()
  for lane in 0..side {
    for span in band.row(lane) {
      (left, right) = (span.start + slide.of_row(top + lane), span.end + slide.of_row(top + lane))
      (start, end) = if flips { (1 - right, 1 - left) } else { (left, right) }
      add_extent(edit extents, Extent { start, end })
    }
  }

  extents
}

// An extent is merged with the last one if they touch, so a solid band has just one.
inline fn add_extent(edit extents: List<Extent>, new: Extent) {
  if edit extents.last() is some(last) and new.start <= last.end and last.start <= new.end {
    last = Extent { start: min(last.start, new.start), end: max(last.end, new.end) }
  } else {
    extents.push(new)
  }
}

// The first row that any extent has, and the one after the last.
fn rows_of(extents: [List<Extent>]) -> (Int, Int)? {
  var top = Int.max_value(), bottom = Int.min_value()
  for reached in extents {
    for extent in reached {
      (top, bottom) = (min(top, extent.start), max(bottom, extent.end))
    }
  }

  if top < bottom { (top, bottom) } else { none }
}

// Bands have to be added in order, but one may be added again.
inline fn add_band(edit runs: List<Run>, index: Int) {
  if edit runs.last() is some(last) and index <= last.end {
    last.end = index + 1
  } else {
    runs.push(Run { first: index, end: index + 1 })
  }
}
