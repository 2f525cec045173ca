// The laws that relate several calls, with a part for each subject. No program runs this module.
// It's only here for its proofs.
part laws/cells, laws/maps, laws/round_trips, laws/tiles, laws/sums, laws/ring_totals

import ./entries { is_before }
import ./hex { Hex, Mirror, Orientation, Turn }
import ./hexmap {
  Bearing, Checked, Clash, DifferentTops, HexMap, MovedTooFar, Neighborhoods, OnClash, Overflow,
  PlacedTooFar, RepeatedCell, RingOverflow, WrongOrientation, WrongSize, same_map,
}
import ./layout { Layout, Slot }
import ./order {
  Radius, is_within, offset_has_a_place, offset_in_ring, position_of, ring_of, turn_slides_a_ring,
}
import ./reading { cell_in }
import ./totals { exact, exact_total, has_absent, in_order, is_integer }

// The laws on sums and totals of integers are in the terms of is_integer and exact. They'd say
// nothing if these types weren't counted as integers, or if exact weren't their plain value.
pub proof fn integers_are_exact(a: u8, b: i32, c: Int) {
  claim is_integer<u8>() and is_integer<i32>() and is_integer<Int>()
  claim exact<u8>(a) == a and exact<i32>(b) == b and exact<Int>(c) == c
}

// Generic code is only proved for the types that it's called with. So this makes every call, for a
// narrow integer, a wide one and a float.
pub fn use_each_type(layout: Layout, cell: Hex, facing: Bearing) {
  use_every_call<u8>(layout, cell, facing)
  use_every_call<i32>(layout, cell, facing)
  use_every_call<Int>(layout, cell, facing)
  use_every_call<F64>(layout, cell, facing)
}

fn use_every_call<T: Plain + Checked>(layout: Layout, cell: Hex, facing: Bearing) {
  map = HexMap<T>.from_values(layout, 0, 0, [])
  _ = HexMap<T>.from_cells(layout, 0, 0, [])
  _ = (after_six_turns(map), after_two_mirrors(map, :east_west), after_a_turn(map, 1))
  _ = (map.get(cell), map.entries(), map.sheared(1), map.with_orientation(:flat_top))
  _ = HexMap<T>.from_values_at(layout, 1, 1, 0, 0, [])
  _ = (after_opposite_moves(map, 1, 1), read_from_its_grid(map, layout), built_from_its_cells(map))
  _ = (joined_from_parts(map, [map], :refuse), read_as_a_tile<T>(layout, 0, 0, [], 0, 0, 0, 0, []))
  _ = (map.plus(map), map.minus(map), add_integers(map, map, false))
  _ = totals_agree(map, cell, 1, 0, 1)
  grid = map.to_grid(layout)
  lists = map.neighborhoods([cell], 1, cell, facing)
  _ = (grid.get(0, 0), grid.cells(), lists.ring(0, 0), lists.offsets(), lists.ring_totals(0))
}
