// Shears, turns and mirrors values on hexagonal grids.
//
// This file has a map's calls, each with the claims that are proved of it. What they can fail with
// is in refusals.stet, and the terms that the claims use are in hexmap_rules.stet.

pub module

part hexmap_rules, hexmap_steps, refusals

import ./bearing
import ./canonical
import ./checked
import ./combining { combined, joined_value }
import ./entries { are_in_order, has_entry, is_before }
import ./grid
import ./hex { cell_stored_at, is_cell, stored }
import ./layout { slanted_layout }
import ./neighborhood
import ./order { is_within, position_of, ring_at }
import ./pairs { first_repeat, is_repeated, places_of, rows_of_pairs }
import ./placing { are_cells_in_range }
import ./reading { cell_in, value_in }
import ./recipe { Recipe, mirror_recipe, turn_recipe }
import ./rows { Rows }
import ./shape { end_rows }
import ./slide { no_slide }

pub type Bearing = bearing.Bearing
pub type Grid<T: Plain + Addable> = grid.Grid<T>
pub type Hex = hex.Hex
pub type Layout = layout.Layout
pub type Mirror = hex.Mirror
pub type Neighborhoods<T: Plain + Addable> = neighborhood.Neighborhoods<T>
pub type OnClash = combining.OnClash
pub type Orientation = hex.Orientation
pub type Radius = order.Radius
pub type RingOverflow = neighborhood.RingOverflow
pub type Slot = layout.Slot
pub type Turn = hex.Turn

// The numbers whose maps can be added and subtracted: integers, floats, Decimals, Durations and
// distinct numbers.
pub trait Checked = checked.Checked

// Numbers on some of the cells of a hexagonal grid. All the other cells are absent.
pub type HexMap<T: Plain + Addable> { pub readonly orientation: Orientation, rows: Rows<T> }
  claim @rows.is_valid() and are_cells_in_range(@rows)

pub HexMap is Equal

// Reads a rectangle, listed row by row, in which every cell has a value.
pub fn HexMap.from_values(
  source: Layout,
  width: Int,
  height: Int,
  take values: List<T>,
) -> HexMap<T> fails WrongSize {
  claim fails == (width < 0 or height < 0 or width * height != values.size)
  claim if succeeds { result.orientation == source.orientation }
  claim if succeeds {
    every cell: Hex {
      slot = source.slot_of(cell)
      identical(result.at(cell), value_in(width, height, values, slot.column, slot.row))
    }
  }

  check_size(width, height, values.size)
  if values.is_empty() { return slanted(source, Rows<T>.empty()) }
  slots = reading.all_values(width, height, values)
  slanted(source, if source.orientation == :flat_top { slots.transposed(no_slide) } else { slots })
}

// Reads a rectangle, listed row by row, in which none marks a cell that isn't on the map.
pub fn HexMap.from_cells(source: Layout, width: Int, height: Int, cells: [T?]) -> HexMap<T>
    fails WrongSize {
  claim fails == (width < 0 or height < 0 or width * height != cells.size)
  claim if succeeds { result.orientation == source.orientation }
  claim if succeeds {
    every cell: Hex {
      slot = source.slot_of(cell)
      identical(result.at(cell), cell_in(width, height, cells, slot.column, slot.row))
    }
  }

  check_size(width, height, cells.size)
  if cells.is_empty() { return slanted(source, Rows<T>.empty()) }
  match source.orientation {
    :pointy_top => slanted(source, reading.by_rows(width, height, cells))
    :flat_top => slanted(source, reading.by_columns(width, height, cells))
  }
}

// Like from_values, but the first slot is in the city's column `left` and row `top`. The layout is
// the city's, so a row or column is staggered by its number there.
pub fn HexMap.from_values_at(
  source: Layout,
  left: Int,
  top: Int,
  width: Int,
  height: Int,
  take values: List<T>,
) -> HexMap<T> fails WrongSize | PlacedTooFar {
  spec is_wrong_size = width < 0 or height < 0 or width * height != (old values).size

  claim (fails WrongSize) == is_wrong_size
  claim (fails PlacedTooFar)
    == (not is_wrong_size and any row in 0..height {
      any column in 0..width { not source.has_cell_in(left + column, top + row) }
    })

  claim if succeeds { result.orientation == source.orientation }
  claim if succeeds {
    every cell: Hex {
      slot = source.slot_of(cell)
      identical(
        result.at(cell),
        value_in(width, height, values, slot.column - left, slot.row - top),
      )
    }
  }

  slots = HexMap.from_values(slanted_layout(source.orientation), width, height, values)
  prove every row in 0..height {
    every column in 0..width { slots.at_or_beyond(column, row) is not none }
  }

  slots.placed(source, left, top) else fail PlacedTooFar { left, top }
}

// The same for from_cells. A slot that holds none may be out of range.
pub fn HexMap.from_cells_at(
  source: Layout,
  left: Int,
  top: Int,
  width: Int,
  height: Int,
  cells: [T?],
) -> HexMap<T> fails WrongSize | PlacedTooFar {
  spec is_wrong_size = width < 0 or height < 0 or width * height != cells.size

  claim (fails WrongSize) == is_wrong_size
  claim (fails PlacedTooFar)
    == (not is_wrong_size and any row in 0..height {
      any column in 0..width {
        cell_in(width, height, cells, column, row) is not none
          and not source.has_cell_in(left + column, top + row)
      }
    })

  claim if succeeds { result.orientation == source.orientation }
  claim if succeeds {
    every cell: Hex {
      slot = source.slot_of(cell)
      identical(result.at(cell), cell_in(width, height, cells, slot.column - left, slot.row - top))
    }
  }

  slots = HexMap.from_cells(slanted_layout(source.orientation), width, height, cells)
  prove every row in 0..height {
    every column in 0..width {
      identical(slots.at_or_beyond(column, row), cell_in(width, height, cells, column, row))
    }
  }

  slots.placed(source, left, top) else fail PlacedTooFar { left, top }
}

// Builds a map from cells and their values, in any order. All the other cells are absent.
pub fn HexMap.from_pairs(orientation: Orientation, listed: [(Hex, T)]) -> HexMap<T>
    fails RepeatedCell {
  claim fails == any cell: Hex { is_repeated(listed, cell) }
  claim if fails RepeatedCell { cell } {
    is_repeated(listed, cell) and every earlier: Hex {
      if is_before(earlier, cell, orientation) { not is_repeated(listed, earlier) }
    }
  }

  claim if succeeds { result.orientation == orientation }
  claim if succeeds {
    every pair in listed { identical(result.at(pair.0), some(pair.1)) }
  }

  claim if succeeds {
    every cell: Hex { result.at(cell) is none or has_entry(listed, cell) }
  }

  places = places_of(listed, orientation)
  if first_repeat(listed, places, orientation) is some(cell) { fail RepeatedCell { cell } }
  HexMap { orientation, rows: rows_of_pairs(listed, places) }
}

// The number of cells that have values.
pub fn HexMap.cell_count(self) -> Int { @rows.shape.cell_count }

// Returns none for a cell that's beyond the map.
pub fn HexMap.get(self, cell: Hex) -> T? {
  claim identical(result, @at(cell))

  place = stored(@orientation, cell)
  @rows.get(place.q, place.r)
}

// Lists the cells that have values: row by row for pointy tops, and column by column for flat tops.
pub fn HexMap.entries(self) -> List<(Hex, T)> {
  claim result.size == @cell_count() and are_in_order(result, @orientation)
  claim every entry in result { identical(@at(entry.0), some(entry.1)) }
  claim every cell: Hex {
    if @at(cell) is not none { has_entry(result, cell) }
  }

  proof end_rows(@rows.shape)
  entries.list(@rows, @orientation)
}

// Writes the map as a rectangle, in any layout that has its orientation.
pub fn HexMap.to_grid(self, target: Layout) -> Grid<T> fails WrongOrientation {
  claim fails == (target.orientation != @orientation)
  claim if succeeds { result.layout == target and result.starts_evenly() }

  // Each slot has what its cell does, and every cell's slot is within the rectangle.
  claim if succeeds {
    every row: Int {
      every column: Int {
        identical(
          result.at(column, row),
          if target.hex_at(column, row) is some(cell) { @at(cell) } else { none },
        )
      }
    }
  }

  claim if succeeds {
    every cell: Hex {
      @at(cell) is none or result.has_slot(target.slot_of(cell).column, target.slot_of(cell).row)
    }
  }

  if target.orientation != @orientation { fail WrongOrientation { layout: target } }
  match @orientation {
    :pointy_top => grid.of_rows(@rows, :to_slots(target), target)
    :flat_top => grid.of_columns(@rows, :to_slots(target), target)
  }
}

// Gives each cell the same q and r on hexagons of the given orientation. From pointy tops to flat
// ones, that turns the picture 30 degrees clockwise, and the other way turns it back.
pub fn HexMap.with_orientation(self, orientation: Orientation) -> HexMap<T> {
  claim result.orientation == orientation
  claim every cell: Hex { identical(result.at(cell), @at(cell)) }

  if orientation == @orientation { return self }
  HexMap { orientation, rows: @rows.transposed(no_slide) }
}

// Turns the map clockwise about (0, 0), by 60 degrees for each turn. A negative count goes the
// other way. The value of `cell` ends up at cell.turned(turns).
pub fn HexMap.turned(self, turns: Int) -> HexMap<T> {
  claim result.orientation == @orientation
  claim every cell: Hex { identical(result.at(cell.turned(turns)), @at(cell)) } by {
    recipe.recipes_make_turns(cell, turns, @orientation)
  }

  @rearranged(turn_recipe(turns, @orientation))
}

// Reflects the map in a line through (0, 0). The value of `cell` ends up at
// cell.mirrored(mirror, map.orientation).
pub fn HexMap.mirrored(self, mirror: Mirror) -> HexMap<T> {
  claim result.orientation == @orientation
  claim every cell: Hex {
    identical(result.at(cell.mirrored(mirror, @orientation)), @at(cell))
  }

  @rearranged(mirror_recipe(mirror, @orientation))
}

// Adds a step to each cell's q and r. The value of `cell` ends up at cell.moved(q, r).
pub fn HexMap.moved(self, q: Int, r: Int) -> HexMap<T> fails MovedTooFar {
  claim fails == any cell: Hex { @at(cell) is not none and cell.moved(q, r) is none }
  claim if succeeds { result.orientation == @orientation }
  claim if succeeds {
    every cell: Hex {
      identical(result.at(cell), @at_or_beyond(cell.q - q, cell.r - r))
    }
  }

  @placed(slanted_layout(@orientation), q, r) else fail MovedTooFar { q, r }
}

// Slides each straight line of cells along itself: row r by steps * r cells to the east for pointy
// tops, and column q by steps * q cells to the south for flat ones. Unlike a turn or a mirror, a
// shear parts some neighbors. The value of `cell` ends up at cell.sheared(steps, map.orientation).
pub fn HexMap.sheared(self, steps: Int) -> HexMap<T> fails TooFar {
  claim fails == any cell: Hex {
    @at(cell) is not none and cell.sheared(steps, @orientation) is none
  }

  claim if fails TooFar { cell } {
    @at(cell) is not none and cell.sheared(steps, @orientation) is none
  }

  claim if succeeds { result.orientation == @orientation }
  claim if succeeds {
    every cell: Hex {
      if cell.sheared(steps, @orientation) is some(moved) { identical(result.at(moved), @at(cell)) }
    }
  }

  // No cell is invented.
  claim if succeeds {
    every moved: Hex {
      (q, r) = if @orientation == :flat_top {
        (moved.q, moved.r - steps * moved.q)
      } else {
        (moved.q - steps * moved.r, moved.r)
      }

      result.at(moved) is none or is_cell(q, r)
    }
  }

  rows = placing.sheared(@rows, steps) catch e {
    fail TooFar { cell: cell_stored_at(@orientation, e.column, e.row) }
  }

  HexMap { orientation: @orientation, rows }
}

// Makes a map of every cell that either map has. Where both have a cell, it takes this map's value.
pub fn HexMap.joined(self, other: HexMap<T>, on_clash: OnClash) -> HexMap<T>
    fails DifferentTops | Clash {
  claim (fails DifferentTops) == (other.orientation != @orientation)
  claim if fails Clash { cell } {
    on_clash == :refuse and @clashes(other, cell) and every earlier: Hex {
      if is_before(earlier, cell, @orientation) { not @clashes(other, earlier) }
    }
  }

  claim if succeeds and on_clash == :refuse {
    every cell: Hex { not @clashes(other, cell) }
  }

  claim if succeeds { result.orientation == @orientation }
  claim if succeeds {
    every cell: Hex { identical(result.at(cell), @at(cell) else other.at(cell)) }
  }

  if other.orientation != @orientation { fail DifferentTops {} }
  merged = combined(
    @rows,
    other.rows,
    :either,
    (ours, theirs) => joined_value(ours, theirs, on_clash),
  ) catch e {
    fail Clash { cell: cell_stored_at(@orientation, e.column, e.row) }
  }

  HexMap { orientation: @orientation, rows: merged }
}

// Adds two maps cell by cell. The result has only the cells that both have.
pub fn HexMap.plus<T: Plain + Checked>(self, other: HexMap<T>) -> HexMap<T>
    fails DifferentTops | Overflow {
  claim (fails DifferentTops) == (other.orientation != @orientation)
  claim if fails Overflow { cell } { @overflows_first_at(other, cell, (a, b) => a.plus(b)) }
  claim if succeeds { @gives(other, result, (a, b) => a.plus(b)) }

  @calculated(other, (ours, theirs) => ours.plus(theirs))
}

// The same, but it subtracts the other map from this one.
pub fn HexMap.minus<T: Plain + Checked>(self, other: HexMap<T>) -> HexMap<T>
    fails DifferentTops | Overflow {
  claim (fails DifferentTops) == (other.orientation != @orientation)
  claim if fails Overflow { cell } { @overflows_first_at(other, cell, (a, b) => a.minus(b)) }
  claim if succeeds { @gives(other, result, (a, b) => a.minus(b)) }

  @calculated(other, (ours, theirs) => ours.minus(theirs))
}

// Cuts out the cells within `radius` steps of each station. Each neighborhood is turned about its
// station so that downtown lies as near as it can to the bearing `facing`. A station in downtown's
// own cell isn't turned. Stations and downtown may be beyond the map.
pub fn HexMap.neighborhoods(
  self,
  stations: [Hex],
  radius: Radius,
  downtown: Hex,
  facing: Bearing,
) -> Neighborhoods<T> {
  claim result.radius == radius and @is_cut_into(result, stations)
  claim every i, station in stations {
    bearing.is_best_turn(result.turns[i], station, downtown, facing, @orientation)
  }

  turns = bearing.aligning_turns(stations, downtown, facing, @orientation)
  @neighborhoods_turned(stations, radius, turns)
}

// Like neighborhoods, but the caller gives each station's turn. Bearing.turn_toward chooses one
// from a measured bearing.
pub fn HexMap.neighborhoods_turned(
  self,
  stations: [Hex],
  radius: Radius,
  take turns: List<Turn>,
) -> Neighborhoods<T> {
  require turns.size == stations.size
  claim result.radius == radius and result.turns == turns and @is_cut_into(result, stations)

  neighborhood.cut(@rows, @orientation, stations, turns, radius)
}

// The bearing at which every ring starts. With that as `facing`, each ring's first cell is toward
// downtown, and so the lists from a map with pointy tops line up with those from one with flat
// tops.
pub fn HexMap.ring_start(self) -> Bearing { neighborhood.ring_start(@orientation) }
