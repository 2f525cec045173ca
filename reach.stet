// Which bands of a transpose's source have cells for each band of its result. A transpose visits
// only those, so that it doesn't pay for the area between a map's cells.
import parallel
import ./band { Band }
import ./marks { side }
import ./shape { Shape, band_of }
import ./slide { Slide, row_before }

// The rows start..end of the result.
data Extent { start: Int, end: Int } where start < end

// The bands first..end of the source.
pub data Run { first: Int, end: Int } where first < end

// The result's rows, and for each of its bands, the runs that reach it.
pub data Reach { top: Int, bottom: Int, runs: List<List<Run>> }

pub spec fn Run.has(self, index: Int) -> Bool { @first <= index < @end }

// Whether a row of the result is listed as having cells from the source's band `index`.
pub spec fn Reach.has(self, row: Int, index: Int) -> Bool {
  @top <= row < @bottom and is_in_runs_of(@runs, row.floor_div(side) - @top.floor_div(side), index)
}

pub spec fn Reach.is_in_order(self) -> Bool {
  every runs in @runs { are_runs_apart(runs) }
}

// Whether the source's band `index` is among the runs for the result's band n.
spec fn is_in_runs_of(runs: [List<Run>], n: Int, index: Int) -> Bool {
  0 <= n < runs.size and is_in_runs(runs[n], index)
}

pub spec fn is_in_runs(runs: [Run], index: Int) -> Bool {
  opaque

  any run in runs { run.has(index) }
}

// Whether some runs are in order, with at least one band between each two.
pub spec fn are_runs_apart(runs: [Run]) -> Bool {
  every k in 1..runs.size { runs[k - 1].end < runs[k].first }
}

// Whether they're also ready to be given the band `index`, since none has a later one.
spec fn can_add(runs: [Run], index: Int) -> Bool {
  are_runs_apart(runs) and every run in runs { run.end <= index + 1 }
}

spec fn is_in_extents(extents: [Extent], row: Int) -> Bool {
  opaque

  claim if result { Int.min_value() <= row < Int.max_value() }

  any extent in extents { extent.start <= row < extent.end }
}

// The source's rows are shifted, and its columns become rows, whose order may then be reversed.
internal fn Reach.of(from: Shape, slide: Slide, flips: Bool) -> Reach {
  proved require from.is_valid()
  claim result.is_in_order()
  claim every row: Int {
    every column: Int {
      if from.has(column, row) {
        result.has(row_before(column + slide.distance(row), flips), from.band_at(row))
      }
    }
  }

  extents = parallel.filled_by(from.bands.size, index => {
    extents_of(from.bands[index], from.first_row(index), slide, flips)
  })

  Reach.of_extents(extents)
}

// The rows of the result that a band reaches, if its own start at `top`. They're in no order, and
// may overlap.
fn extents_of(band: Band, top: Int, slide: Slide, flips: Bool) -> List<Extent> {
  proved require band.is_valid()
  claim every lane in 0..side {
    every column: Int {
      if band.has(lane, column) {
        is_in_extents(result, row_before(column + slide.distance(top + lane), flips))
      }
    }
  }

  var extents = List<Extent>()
  for lane in 0..side {
    for k, span in band.row(lane) {
      invariant every column: Int {
        if 0 <= band.span_at(lane, column) < band.row_starts[lane] + k {
          is_in_extents(extents, row_before(column + slide.distance(top + lane), flips))
        }
      }

      step = slide.of_row(top + lane)
      (left, right) = (span.start + step, span.end + step)
      (start, end) = if flips { (1 - right, 1 - left) } else { (left, right) }
      add_extent(edit extents, Extent { start, end })
    }

    prove every column: Int {
      if band.has(lane, column) {
        is_in_extents(extents, row_before(column + slide.distance(top + lane), flips))
      }
    }
  }

  extents
}

// An extent is merged with the last one if they touch, so a solid band has just one.
inline fn add_extent(edit extents: List<Extent>, new: Extent) {
  claim every row: Int {
    is_in_extents(extents, row) == (is_in_extents(old extents, row) or new.start <= row < new.end)
  }

  if edit extents.last() is some(last) and new.start <= last.end and last.start <= new.end {
    last = Extent { start: min(last.start, new.start), end: max(last.end, new.end) }
  } else {
    extents.push(new)
  }
}

// Takes the extents of each of the source's bands.
fn Reach.of_extents(extents: [List<Extent>]) -> Reach {
  claim result.is_in_order()
  claim every index, reached in extents {
    every row: Int {
      if is_in_extents(reached, row) { result.has(row, index) }
    }
  }

  (top, bottom) = row_range_of(extents) else return Reach { top: 0, bottom: 0, runs: [] }
  var runs = List.filled(band_of(bottom - 1) + 1 - band_of(top), List<Run>())
  for index, reached in extents {
    invariant every listed in runs { can_add(listed, index) }
    invariant every i in 0..index {
      every row: Int {
        if is_in_extents(extents[i], row) {
          is_in_runs_of(runs, row.floor_div(side) - top.floor_div(side), i)
        }
      }
    }

    add_band(edit runs, top, index, reached)
  }

  Reach { top, bottom, runs }
}

// The first row that any extent has, and the one after the last.
fn row_range_of(extents: [List<Extent>]) -> (Int, Int)? {
  claim every reached in extents {
    every extent in reached {
      result is some((top, bottom)) and top <= extent.start and extent.end <= bottom
    }
  }

  var top = Int.max_value(), bottom = Int.min_value()
  for reached in extents {
    for extent in reached {
      (top, bottom) = (min(top, extent.start), max(bottom, extent.end))
    }
  }

  if top < bottom { (top, bottom) } else { none }
}

// Lists the source's band `index` for each band that its extents reach, in a result that starts at
// the row `top`.
fn add_band(edit runs: [List<Run>], top: Int, index: Int, extents: [Extent]) {
  proved require every listed in runs { can_add(listed, index) }
  claim every listed in runs { can_add(listed, index) }
  claim keeps_all(runs, old runs)
  claim every row: Int {
    if is_in_extents(extents, row) {
      is_in_runs_of(runs, row.floor_div(side) - top.floor_div(side), index)
    }
  }

  for extent in extents {
    spec before = runs
    (first, last) = (band_of(extent.start) - band_of(top), band_of(extent.end - 1) - band_of(top))
    for n in first..last + 1 {
      invariant keeps_all(runs, before) and every listed in runs { can_add(listed, index) }
      invariant every m in first..n { is_in_runs_of(runs, m, index) }

      add_to_runs(edit runs[n], index)
    }
  }
}

// Whether every band that was listed still is.
spec fn keeps_all(runs: [List<Run>], before: [List<Run>]) -> Bool {
  runs.size == before.size and every n in 0..runs.size {
    every index: Int {
      if is_in_runs(before[n], index) { is_in_runs(runs[n], index) }
    }
  }
}

// The band may be there already.
inline fn add_to_runs(edit runs: List<Run>, index: Int) {
  proved require can_add(runs, index)
  claim can_add(runs, index)
  claim every i: Int {
    is_in_runs(runs, i) == (is_in_runs(old runs, i) or i == index)
  }

  if edit runs.last() is some(last) and index <= last.end {
    last.end = index + 1
  } else {
    runs.push(Run { first: index, end: index + 1 })
  }
}
