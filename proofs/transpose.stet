// Lemmas about transposes.
part of transpose

// Where the cell in row y and column x of a tile is, in its band of the source.
proof fn tile_cell(plan: Transpose, from: Shape, index: Int, number: Int, y: Int, x: Int) {
  require from.is_valid(), 0 <= index < from.bands.size, 0 <= y < side, 0 <= x < side

  spec lane = flipped(y, plan.flips_before)
  spec column = row_before(plan.tile_row(number, 0), plan.flips_after)
    + x
    - plan.slide.distance(from.row_in(index, lane))
  spec to_x = plan.tile_column(from, index, y)
  spec to_y = plan.tile_row(number, x)

  claim plan.has(from, to_x, to_y) == from.bands[index].has(lane, column)
  claim from.bands[index].has(lane, column)
    == has_mark(from.bands[index].marks, from.bands[index].stored_index(lane, column))
  claim plan.row_of(to_x) == from.row_in(index, lane) and plan.column_of(to_x, to_y) == column
}

// A cell that both bands store has the value that the goal wants, even if it's a hole.
proof fn tile_value<T: Plain + Addable>(
  plan: Transpose,
  from: Shape,
  values: [List<T>],
  index: Int,
  number: Int,
  band: Band,
  goal: [T],
  y: Int,
  x: Int,
) {
  require from.is_valid(),
    from.fits(values),
    band.is_valid(),
    plan.is_goal(from, values, number, band, goal)
  require 0 <= index < from.bands.size, 0 <= y < side, 0 <= x < side

  spec lane = flipped(y, plan.flips_before)
  spec column = row_before(plan.tile_row(number, 0), plan.flips_after)
    + x
    - plan.slide.distance(from.row_in(index, lane))
  spec source = from.bands[index].stored_index(lane, column)
  spec target = band.stored_index(flipped(x, plan.flips_after), plan.tile_column(from, index, y))

  claim if source >= 0 and target >= 0 { belongs(values[index], source, goal, target) }

  if source >= 0 and target >= 0 {
    index_is_unique(band, flipped(x, plan.flips_after), plan.tile_column(from, index, y))
    absent_is_zero(from, values, column, from.row_in(index, lane))
  }
}

// Where a core that holds a tile stores one of its cells.
proof fn core_cell(
  core: Core,
  band: Band,
  flips: Bool,
  top: Int,
  slide: Slide,
  y: Int,
  column: Int,
) {
  require core.is_in(band, flips, top, slide), 0 <= y < side, core.left <= column < core.right

  spec lane = flipped(y, flips)

  claim band.stored_index(lane, column - slide.distance(top + lane))
    == core.origins[y] + column
    >= 0

  prove is_core_row(band, lane, slide.distance(top + lane), core.origins[y], core.left, core.right)
}

proof fn core_of(plan: Transpose, from: Shape, index: Int) {
  require plan.is_for(from), 0 <= index < plan.cores.size
  claim index < from.bands.size
  claim plan.cores[index].is_in(
    from.bands[index],
    plan.flips_before,
    from.row_in(index, 0),
    plan.slide,
  )
}

proof fn full_block(a: Word, left: Int, b: Word, top: Int) {
  require 0 <= left <= side - block,
    0 <= top <= side - block,
    u8.wrap((a >> left) & (b >> top)) == 0xff
  claim every x in left..left + block { has_lane(a, x) }
  claim every y in top..top + block { has_lane(b, y) }
}

proof fn whole_tile_belongs<T: Plain + Addable>(
  plan: Transpose,
  from: Shape,
  values: [List<T>],
  index: Int,
  number: Int,
  band: Band,
  goal: [T],
  source: Core,
  target: Core,
  column: Int,
  left: Int,
) {
  require from.is_valid(),
    from.fits(values),
    band.is_valid(),
    plan.is_goal(from, values, number, band, goal)
  require 0 <= index < from.bands.size,
    column == row_before(plan.tile_row(number, 0), plan.flips_after)
  require left == plan.tile_column(from, index, 0)
  require source.is_in(from.bands[index], plan.flips_before, from.row_in(index, 0), plan.slide)
  require target.is_in(band, plan.flips_after, 0, no_slide)
  require source.left <= column,
    column + side <= source.right,
    target.left <= left,
    left + side <= target.right
  claim every y in 0..side {
    every x in 0..side {
      belongs(values[index], source.origins[y] + column + x, goal, target.origins[x] + left + y)
    }
  } by {
    tile_value(plan, from, values, index, number, band, goal, y, x)
  }
}

proof fn whole_tile_done<T: Plain>(
  plan: Transpose,
  from: Shape,
  index: Int,
  number: Int,
  band: Band,
  values: [T],
  goal: [T],
  target: Core,
  left: Int,
) {
  require band.is_valid(), goal.size == band.stored_size(), left == plan.tile_column(from, index, 0)
  require target.is_in(band, plan.flips_after, 0, no_slide),
    target.left <= left,
    left + side <= target.right
  require every x in 0..side { are_done(values, goal, target.origins[x] + left, side) }
  claim plan.is_tile_done(from, index, number, band, values, goal)

  prove every i in 0..goal.size {
    if left <= band.column_at(i) < left + side { is_done(values, goal, i) }
  } by {
    index_is_used(band, i)
    (x, y) = (flipped(band.lane_at(i), plan.flips_after), band.column_at(i) - left)
    core_cell(target, band, plan.flips_after, 0, no_slide, x, left + y)
  }
}

proof fn ragged_tile_belongs<T: Plain + Addable>(
  plan: Transpose,
  from: Shape,
  values: [List<T>],
  index: Int,
  number: Int,
  band: Band,
  goal: [T],
  sources: [Window; side],
  targets: [Window; side],
) {
  require from.is_valid(),
    from.fits(values),
    plan.fits_in(from, number, band),
    plan.is_goal(from, values, number, band, goal)
  require 0 <= index < from.bands.size
  require Int.min_value() <= plan.tile_column(from, index, 0) <= Int.max_value() - side + 1
  require every y in 0..side { plan.is_source(from, index, number, y, sources[y]) }
  require every x in 0..side {
    targets[x].shows(band, flipped(x, plan.flips_after), plan.tile_column(from, index, 0))
  }

  claim can_move(values[index], sources, goal, targets)

  prove every y in 0..side {
    every x in 0..side {
      if has_lane(sources[y].present, x)
          or (has_lane(sources[y].stored, x) and has_lane(targets[x].stored, y)) {
        belongs(values[index], sources[y].at + x, goal, targets[x].at + y)
      }
    }
  } by {
    tile_cell(plan, from, index, number, y, x)
    tile_value(plan, from, values, index, number, band, goal, y, x)
  }
}

proof fn ragged_tile_done<T: Plain>(
  plan: Transpose,
  from: Shape,
  index: Int,
  number: Int,
  band: Band,
  values: [T],
  goal: [T],
  sources: [Window; side],
  targets: [Window; side],
) {
  require from.is_valid(),
    band.is_valid(),
    goal.size == band.stored_size(),
    0 <= index < from.bands.size
  require every y in 0..side { plan.is_source(from, index, number, y, sources[y]) }
  require every x in 0..side {
    targets[x].shows(band, flipped(x, plan.flips_after), plan.tile_column(from, index, 0))
  }

  require has_moved(sources, values, goal, targets, side, 0)
  claim plan.is_tile_done(from, index, number, band, values, goal)

  left = plan.tile_column(from, index, 0)
  prove every i in 0..goal.size {
    if left <= band.column_at(i) < left + side
        and plan.has(from, band.column_at(i), number * side + band.lane_at(i)) {
      is_done(values, goal, i)
    }
  } by {
    index_is_used(band, i)
    (x, y) = (flipped(band.lane_at(i), plan.flips_after), band.column_at(i) - left)
    prove plan.is_source(from, index, number, y, sources[y])
    prove targets[x].shows(band, band.lane_at(i), left)
      and plan.tile_column(from, index, y) == left + y
  }
}
