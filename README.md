# hexmap
Shears, turns and mirrors numbers on hexagonal grids. It converts between the ways that sources stagger their rows or columns, puts several sources together into one city, and cuts out a neighborhood around each station, turned so that downtown always lies the same way. It can then total each neighborhood ring by ring.

Add it with `stet add PATH/TO/THIS/FOLDER local/hexmap`.

```stet
import local/hexmap { Hex, HexMap }

fn main() {
  // 1 2 3
  //  4 0 6
  // 7 8 9
  city = HexMap<Int>.from_values(:odd_rows, 3, 3, [1, 2, 3, 4, 0, 6, 7, 8, 9])

  slanted = city.to_grid(:slanted_rows)  // 4 wide: . 1 2 3 / . 4 0 6 / 7 8 9 .
  Console.print("{slanted.width} wide, restored: {city.turned(2).turned(4) == city}")

  stations = [Hex { q: 1, r: 1 }, Hex { q: 2, r: 0 }]
  around = city.neighborhoods(stations, 1, downtown: Hex { q: 2, r: 1 }, facing: city.ring_start())
  for i in 0..stations.size {
    words = around.list(i).map(cell => if cell is some(rides) { "{rides}" } else { "absent" })
    Console.print(words.join(" "))
  }
}
```
```text
4 wide, restored: true
0 6 9 8 4 2 3
3 6 0 2 absent absent absent
```
demo/main.stet draws a small city at each step. Build it with `stet build demo/main.stet -o tmp/demo`.

## Layouts
A source is a rectangle of any one number type, listed row by row from the northwest.

| Layout | Tops | What's staggered |
|-|-|-|
| `:odd_rows`, `:even_rows` | pointy | Those rows, counting from 0, sit half a cell to the east |
| `:odd_columns`, `:even_columns` | flat | Those columns sit half a cell to the south |
| `:slanted_rows`, `:slanted_columns` | pointy, flat | Each row sits half a cell further east than the last, or each column further south. The column is `q` and the row is `r` |

A cell is a `Hex { q, r }` in slanted (axial) coordinates. `layout.hex_at(column, row)` finds it from a source's column and row, and `layout.slot_of(cell)` goes back.

If a source lists its southern row first:
- With staggered rows, read it as it is, and then mirror the map and its stations `:north_south`.
- With staggered columns, reverse the order of its rows before you read it, and count its stations' rows from the north. A mirror would stagger the columns the other way, and so pair the wrong neighbors.

## Calls
| Call | What it does |
|-|-|
| `HexMap.from_values(layout, width, height, values)` | Reads a full rectangle. Every value counts as present, even a NaN. |
| `HexMap.from_cells(layout, width, height, cells)` | Reads optionals, where `none` is a cell that isn't on the map. |
| `HexMap.from_values_at(layout, left, top, width, height, values)`, `from_cells_at` | The same two, with the first slot at the city's column `left` and row `top`. |
| `HexMap.from_pairs(tops, pairs)` | Builds a map from `(cell, value)` pairs in any order, such as those of `entries()`. |
| `map.get(cell)`, `map.entries()` | One value or `none`, or all the cells with their values. |
| `map.to_grid(layout)` | Writes a rectangle, with `cells()`, `get(column, row)`, `left`, `top`, `width` and `height`. |
| `map.with_orientation(tops)` | Goes between pointy and flat tops, which turns the picture 30 degrees. `to_grid` fails rather than do that unasked. |
| `map.turned(n)` | Turns clockwise about (0, 0), by n times 60 degrees. |
| `map.mirrored(:east_west)` | Mirrors, as does `:north_south`. A turn then gives the other four mirrors. |
| `map.sheared(steps)` | Slides row r by `steps * r` cells, or for flat tops, column q by `steps * q`. This parts some neighbors. |
| `map.moved(q, r)` | Adds a step to every cell, for a source that has another origin. |
| `map.joined(other, :refuse)` | Keeps every cell that either has, and refuses if their values differ in one. With `:first_wins`, it takes `map`'s value there. |
| `map.plus(other)`, `map.minus(other)` | Adds or subtracts cell by cell, and keeps only the cells that both have. |
| `map.neighborhoods(stations, radius, downtown, facing)` | Cuts out a list for each station, turned so that downtown is nearest to the bearing `facing`. |
| `map.neighborhoods_turned(stations, radius, turns)` | The same with your own turns, such as `measured.turn_toward(facing)`. |
| `around.ring_totals(i)` | Totals each ring of station `i`'s neighborhood, nearest first. |

A `Hex` has `turned`, `mirrored`, `sheared` and `moved` too, so that stations can follow their map.

## Putting sources together
Read each tile at its place, which may be odd or negative, and join them in any order. The layout is the city's, so a row or column is staggered by its number in the city, and not in the tile.

```stet
import local/hexmap { Clash, Hex, HexMap }

fn main() {
  // Both tiles are 3 wide and 2 high. They start at rows 0 and 1, so they share a row.
  north = HexMap<Int>.from_values_at(:odd_rows, 0, 0, 3, 2, [1, 2, 3, 4, 0, 6])
  south = HexMap<Int>.from_values_at(:odd_rows, 0, 1, 3, 2, [4, 0, 6, 7, 8, 9])
  city = north.joined(south, :refuse) catch Clash(clash) {
    Console.print("the tiles disagree at ({clash.cell.q}, {clash.cell.r})")
    return
  }

  rival = HexMap<Int>.from_pairs(:pointy_top, [(Hex { q: 1, r: 1 }, 5), (Hex { q: 3, r: 0 }, 10)])
  Console.print("{city.cell_count()} cells")
  for (cell, lead) in city.minus(rival).entries() { Console.print("({cell.q}, {cell.r}): {lead}") }
}
```
```text
9 cells
(1, 1): -5
```

| Refusal | When |
|-|-|
| `WrongSize` | A source's width and height don't match its cells. This comes first. |
| `PlacedTooFar`, `MovedTooFar` | A present cell would be more than 2^60 steps from (0, 0). |
| `RepeatedCell { cell }` | Two pairs have the same cell, even with the same value. |
| `DifferentTops` | One map has pointy tops and the other flat ones, even if one is empty. |
| `Clash { cell }` | A join with `:refuse` finds two values that differ. Two NaNs don't differ, nor do 0 and -0. |
| `Overflow { cell }` | A sum or difference doesn't fit the type. Floats follow their usual arithmetic, and are never refused. |

If several cells are at fault, `cell` is the one that `entries()` would list first.

`plus` and `minus` take integers of any width, floats, Decimals, Durations and distinct numbers. Your own generic code asks for those by `T: Plain + Checked`.

## Neighborhoods
`list(i)` has the station's own cell, and then each ring around it, clockwise. `ring(i, distance)` is one ring, `turns[i]` is the turn that was taken, and `offsets()` says where each position is. A cell beyond the map is `none`.

A bearing is clockwise from north, as in `Bearing.from_degrees(90.0)`. Each ring starts at `map.ring_start()`, which is 330 degrees for pointy tops and 0 for flat ones. Pass that as `facing`, and each ring starts at the corner that's nearest to downtown's direction, so lists from both kinds of map line up. In a tie, downtown ends 30 degrees clockwise of `facing`. A station in downtown's own cell isn't turned.

## Ring totals
`ring_totals(i)` has one total for the station's own cell, and then one for each ring out to the radius. Each covers its own ring alone, and has the map's number type, which may be any that `plus` takes.

```stet
import local/hexmap { Hex, HexMap }

fn main() {
  town = HexMap<Int>.from_values(:odd_rows, 5, 5, [
    1, 2, 3, 4, 5,
    6, 10, 20, 7, 8,
    9, 30, 50, 0, 2,
    3, 40, 15, 4, 6,
    7, 1, 0, 5, 9,
  ])

  // The second station's outer ring crosses the edge of the town.
  stations = [Hex { q: 1, r: 2 }, Hex { q: 1, r: 1 }]
  around = town.neighborhoods(stations, 2, downtown: Hex { q: 3, r: 2 }, facing: town.ring_start())
  for i in 0..stations.size {
    totals = around.ring_totals(i)
    words = totals.map(total => if total is some(rides) { "{rides}" } else { "absent" })
    Console.print(words.join(" "))
  }
}
```
```text
50 115 46
10 111 absent
```

- A ring with an absent cell has `none` for its total, since adding up the rest would count that cell as zero. If you want the sum of just the cells that are there, add up `ring(i, distance)` yourself.
- If a total doesn't fit the type, the call fails with `RingOverflow { station, distance }`, which has the station's index and its nearest such ring. Only the whole total has to fit, so the turn makes no difference.
- Floats are added in the order of the station's list, and are never refused. Their rounding can depend on the turn. Exact decimals, such as `Decimal(2)`, suit money, since their totals don't depend on the turn.

## Speed
A map stores spans of cells in each row, with a bit to mark each hole. A shear edits the spans and copies the values as they are, and a turn takes one pass over them, which skips the empty parts of the map. Row shifts, reversals and transposes use vector instructions, and large jobs use every core.

bench/week.stet times 168 hours of a city on four Xeon cores. The city is a disc in 1000 by 1000 slots, with Int counts and 1% holes. The whole run peaks at 48 MB, of which 9 are the source.

| For each hour | Time |
|-|-|
| Reading the source | 1.0 ms |
| Writing it as a slanted grid | 0.6 ms |
| Listing the grid's cells | 0.6 ms |
| A turn of 60 degrees | 0.6 ms |
| A mirror, or a turn of 180 degrees | 0.3 ms |
| 20,000 neighborhoods of radius 5 | 2.1 ms |
| Their ring totals, on one core | 2.5 ms |

bench/sources.stet times 168 hours on four EPYC cores, with Int counts and 1% holes in all of 1000 by 1000 slots.

| For each hour | Time |
|-|-|
| Reading the source | 0.6 ms |
| Reading it at a place | 0.8 ms |
| A move | 0.3 ms |
| Joining two such maps, with every cell checked for a clash | 1.3 ms |
| Adding or subtracting them | 0.9 ms |
| Building it from pairs that are in order, or shuffled | 4.4 ms, or 27 ms |
| Reading 400 tiles of 50 by 50, and joining each to the city so far | 170 ms |

Each join copies both maps. So with many tiles, it's quicker to join each row of tiles first, and then the rows, which takes those 400 about 40 ms.

To measure yours, run `stet build bench/week.stet -o tmp/week && tmp/week 3`, or `stet build bench/sources.stet -o tmp/sources && tmp/sources`. bench/main.stet times each call on a square map whose side you give.

### Sparse maps
A map's memory grows with its cells and with the rows and columns that it spans, and never with the area between its cells. So do the time and memory to turn it, mirror it, change its tops or write it as a grid. A gap of up to 31 cells in a row is stored, so a sparse map can take up to 32 values' room for each cell.

A `Grid` is stored as a map is, so you can look up its slots, and see its width and height, without paying for its rectangle. The grid of 20,000 cells in a square 20,000 wide takes 5 MB, and that of a 1000 by 1000 city with a stray cell ten million steps east takes 18 MB, counting the whole program. Only `cells()` pays for every slot.

bench/sparse.stet makes every such call on a map of Ints, with both kinds of tops, on four Xeon cores. These are the slowest of each kind, and the whole run's peak. All but the city are a million cells wide and high.

| Map | Turn | Mirror | Change of tops | Grid | Peak |
|-|-|-|-|-|-|
| `corners`: four cells | 30 ms | 10 ms | 10 ms | 15 ms | 48 MB |
| `scattered`: 20,000 cells | 40 ms | 10 ms | 30 ms | 30 ms | 53 MB |
| `roads`: two that meet, each a million long | 100 ms | 50 ms | 75 ms | 70 ms | 160 MB |
| `stray`: that city with its stray cell | 220 ms | 85 ms | 50 ms | 100 ms | 340 MB |
| `crowded`: a million scattered cells | 800 ms | 30 ms | 670 ms | 610 ms | 170 MB |

Cells are turned in tiles of 32 by 32, so one that's alone in its tile costs the most. To measure one of these, run `stet build bench/sparse.stet -o tmp/sparse && tmp/sparse roads`.

A small map costs no more for lying far from (0, 0), but cells that are far from each other do. A map takes about 11 bytes for each row between its first and last cells, or each column for flat tops, even if it's empty. A grid takes that for each of its rows. So a map of two cells that are a million rows apart takes 11 MB and 3 ms, and 100 million rows apart, a gigabyte and most of a second. That isn't refused: the limit is your memory, and beyond it the program stops. With pointy tops, a gap along a row is free until the map is turned or given other tops. With flat tops, so is a gap along a column, except that a grid pays for it too.

A large shear is cheap, but turning its result pays for the whole span, as does writing it as a grid if it has flat tops. Four cells that are sheared 100 million steps apart take over a gigabyte that way, and a large enough shear runs the program out of memory.

## What's proved
These are proved for maps of `u8`, `i32`, `Int` and `F64`, on every input for which the call returns. The next section lists what the proofs leave out.

**Whole maps** (the claims in hexmap.stet, and the laws in proved.stet)
- Reading gives each cell the value in its slot of the source. A `none` or a slot beyond the source is absent, and a zero is a zero. It fails only if the size is wrong.
- A turn, a mirror or a shear takes each value to where the same call on its `Hex` goes, and a change of tops keeps it at the same `Hex`. No value is lost or invented. A shear fails just when it would take a present cell out of range.
- Six turns of 60 degrees, or the same mirror twice, give back the very same map.
- Two maps with the same tops, cells and values are the very same map, however they were made. What `==` says is proved only for maps of `Int`, which are equal in that case and no other. With floats, 0 equals -0, and a map with a NaN isn't `==` to itself.
- A grid has each cell's value in that cell's slot, and `none` in every other, both by `get` and by `cells()`. Its rectangle holds every cell, and a staggered one starts at an even row or column.
- `entries()` lists each present cell once, with its value: row by row for pointy tops, and column by column for flat ones. `cell_count()` is their number.

**Putting sources together** (hexmap.stet and proved.stet)
- Reading at a place shifts every value by `left` columns and `top` rows, and a move shifts every value by its step. No value is lost or invented. They fail just when a present cell would be out of range, or a source's size is wrong.
- A map from pairs has just their cells and values. It fails just when a cell is listed twice.
- A join has each cell that either map has, with the first map's value where both do. It fails just for different tops, or with `:refuse`, for values that differ.
- A sum or difference has just the cells that both maps have. Each integer is exact, and each float is what `+` or `-` gives. It fails just for different tops, or for an integer that doesn't fit.
- A refusal for a repeat, a clash or an overflow names the first such cell, in the order of `entries()`.
- A map comes back the very same from its own list of cells, from a move and the opposite move, and from any of its grids read at that grid's left and top.
- A tile that's read at its place has just the cells that the whole city has there. Tiles of one city never clash, and if they cover it, joining them in any order gives that city.

**Neighborhoods** (hexmap.stet, neighborhood.stet, order.stet and bearing.stet)
- Each position of a station's list has the cell that lies at that position's offset once the neighborhood is turned. It's `none` if that cell is absent or beyond the map.
- A list has each offset within the radius once. It goes ring by ring, and round each ring from neighbor to neighbor, in the same direction as a turn. `offsets()` and `ring` agree with that order.
- `neighborhoods` and `turn_toward` take the turn that brings downtown's bearing closest to the one that you asked for, and a tie always ends on the clockwise side. Working out the two bearings is only tested.
- Turning a pair of cells by one turn adds exactly 60 degrees to the bearing between them.

**Ring totals** (neighborhood.stet, totals.stet and proved.stet)
- `ring_totals(i)[d]` is for distance `d`, from 0 to the radius. It's `none` just when the map lacks a cell at that distance from the station.
- An integer total is the exact sum of the map's cells at that distance. The call fails just when a ring has all its cells and their sum doesn't fit, and names the nearest such ring.
- With integers, any two turns give a station the same totals, or the same refusal.
- A float total is what `+` gives in the order of the list, and is never refused.

**Single cells** (hex.stet and proved.stet)
- Turning or mirroring two cells keeps their distance, so a map's neighbors stay neighbors. Six turns, or the same mirror twice, restore a cell.
- A shear slides a cell by `steps` times its row or column, which can part neighbors. It gives `none` only if that's out of range. For steps that fit in 32 bits, the opposite shear undoes it.
- Each layout pairs cells and slots one to one, and two cells are neighbors exactly when their slots touch as that layout is drawn.

## What's only tested
- That calls return. Indexes and arithmetic are checked at run time, so a slip there would be a panic and not a wrong answer. journey.tests takes generated maps through several calls in a row, and test/large.stet runs two million cells on real threads, joins and subtracts maps of a million, and totals rings out to a radius of 700.
- Compass directions: the bearing between two cells or from degrees, the bearing at which rings start, that a turn goes clockwise, and that a mirror swaps the two directions that it names. Those are compared with plane geometry.
- That a grid's rectangle is the smallest, and which cell a failed shear names.
- What each call costs in time and memory, such as that distance from (0, 0) is free. costs.tests counts the work and memory of turns, mirrors, changes of tops and grids on generated sparse maps, and test/sparse.stet gives each a second on maps that are a million wide.
- Which grids are `==`: those with the same layout, whose maps are `==`.
- Maps of other number types. The tests also turn `u16`, and add, subtract and total each width of integer, a Decimal, a Duration and a distinct number at their limits, and `F32`.

The claims are written in the terms of band_rules.stet, shape_rules.stet and transpose_rules.stet, and their lemmas are in proofs/ and canonical.stet.
