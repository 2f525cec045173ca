// Ring totals, compared with adding up the map's own cells.
part of proved

// The map's own cells at a distance from a station. No turn comes into it.
spec fn ring_around<T: Plain + Addable>(map: HexMap<T>, station: Hex, distance: Radius) -> [T?] {
  range_list(0, max(6 * distance, 1))
    .map(place => map.beside(station, offset_in_ring(distance, place)))
}

// Whether the map has every cell at a distance from a station.
spec fn has_ring<T: Plain + Addable>(map: HexMap<T>, station: Hex, distance: Int) -> Bool {
  every step: Hex {
    if ring_of(step.q, step.r) == distance { map.beside(station, step) is not none }
  }
}

// Whether it has them all, and no value of its type is their total.
spec fn is_too_large<T: Plain + Checked>(map: HexMap<T>, station: Hex, distance: Radius) -> Bool {
  has_ring(map, station, distance) and every value: T {
    exact(value) != exact_total(ring_around(map, station, distance))
  }
}

// Whatever turn a station took, a ring of its list has the same absences and sum as the map's.
proof fn ring_is_the_maps<T: Plain + Checked>(
  map: HexMap<T>,
  lists: Neighborhoods<T>,
  stations: [Hex],
  i: Int,
  distance: Radius,
) {
  require map.is_cut_into(lists, stations), 0 <= i < stations.size, distance <= lists.radius
  claim has_absent(lists.ring_cells(i, distance)) == not has_ring(map, stations[i], distance)
  claim exact_total(lists.ring_cells(i, distance))
    == exact_total(ring_around(map, stations[i], distance))

  (listed, ring) = (lists.ring_cells(i, distance), ring_around(map, stations[i], distance))
  turn = lists.turns[i]
  turn_slides_a_ring(distance, 0, turn)
  start = ring.size - turn * distance

  prove every place, cell in listed { identical(cell, (ring[start..] + ring[..start])[place]) } by {
    turn_slides_a_ring(distance, place, turn)
  }

  prove identical(listed, ring[start..] + ring[..start])
  prove has_absent(listed) == has_absent(ring)
  prove every step: Hex {
    if ring_of(step.q, step.r) == distance and map.beside(stations[i], step) is none {
      has_absent(ring)
    }
  } by {
    offset_has_a_place(step, distance)
    prove ring[position_of(step) - order.ring_at(distance)] is none
  }
}

// Position d of any station's totals is for the map's cells at distance d, whichever turn it took.
// It's none just when one of those is absent, and an integer is refused only if it doesn't fit.
pub fn totals_around<T: Plain + Checked>(
  map: HexMap<T>,
  stations: [Hex],
  radius: Radius,
  turns: [Turn],
  i: Int,
) -> List<T?> fails RingOverflow {
  require turns.size == stations.size, 0 <= i < stations.size
  claim if succeeds { result.size == radius + 1 }
  claim if succeeds {
    every distance, total in result {
      (total is not none) == has_ring(map, stations[i], distance)
        and if is_integer<T>() and total is not none {
          exact(total) == exact_total(ring_around(map, stations[i], distance))
        }
    }
  }

  claim if fails RingOverflow(e) and is_integer<T>() {
    e.station == i
      and 0 <= e.distance <= radius
      and is_too_large(map, stations[i], e.distance)
      and every nearer in 0..e.distance { not is_too_large(map, stations[i], nearer) }
  }

  lists = map.neighborhoods_turned(stations, radius, turns)
  prove every distance in 0..=radius {
    has_absent(lists.ring_cells(i, distance)) == not has_ring(map, stations[i], distance)
      and exact_total(lists.ring_cells(i, distance))
        == exact_total(ring_around(map, stations[i], distance))
  } by {
    ring_is_the_maps(map, lists, stations, i, distance)
  }

  lists.ring_totals(i)
}

// With integers, two turns give a station the same totals, or else the same refusal.
pub fn totals_agree<T: Plain + Checked>(
  map: HexMap<T>,
  station: Hex,
  radius: Radius,
  a: Turn,
  b: Turn,
) -> Bool {
  claim if is_integer<T>() { result }

  first = totals_around(map, [station], radius, [a], 0) catch refusal {
    _ = totals_around(map, [station], radius, [b], 0) catch other { return other == refusal }
    return false
  }

  second = totals_around(map, [station], radius, [b], 0) catch _ { return false }
  first == second
}

spec fn float_total(cells: [F64?]) -> F64? {
  claim (result is none) == (cells.is_empty() or has_absent(cells))
  claim identical(result, in_order(cells))

  last = try cells.last()
  if cells.size == 1 { last } else { try float_total(cells[..cells.size - 1]) + try last }
}

// Floats are added in the order of the list by their usual arithmetic, and never overflow.
pub fn total_floats(lists: Neighborhoods<F64>, station: Int) -> List<F64?> fails RingOverflow {
  require 0 <= station < lists.turns.size
  claim succeeds and result.size == lists.radius + 1
  claim if succeeds {
    every distance, total in result {
      identical(total, float_total(lists.ring_cells(station, distance)))
    }
  }

  prove every distance in 0..=lists.radius {
    identical(
      float_total(lists.ring_cells(station, distance)),
      in_order(lists.ring_cells(station, distance)),
    )
  }

  lists.ring_totals(station)
}
