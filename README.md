# hexmap
This package compares places on a map of hexagonal cells. It's meant for people such as ride-hailing economists, who keep demand on a city grid and want to know how one station's surroundings differ from another's.

Two things make that hard. Each data source staggers its rows or columns in its own way, and downtown lies in a different direction from each station. So hexmap reads any of those sources into one kind of map, and cuts out a neighborhood around each station, turned so that downtown always lies the same way. You get lists that line up position by position, and a total for each ring of cells. A cell that has no data is absent, and never reads as zero demand.

Add it to a Stet project with `stet add PATH/TO/THIS/FOLDER local/hexmap`.

## From a source to aligned lists and their totals
This program reads a town whose odd rows sit half a cell to the east, and compares two of its stations.

```stet
import local/hexmap { Hex, HexMap, Layout }

fn cell_at(column: Int, row: Int) -> Hex {
  Layout.odd_rows.hex_at(column, row) else panic("the town is near (0, 0)")
}

fn show(cells: [Int?]) -> Text {
  cells.map(cell => if cell is some(rides) { "{rides}" } else { "-" }).join(" ")
}

fn main() {
  town = HexMap<Int>.from_values(:odd_rows, 5, 5, [
    1, 2, 3, 4, 5,
    6, 10, 20, 7, 8,
    9, 30, 50, 0, 2,
    3, 40, 15, 4, 6,
    7, 1, 0, 5, 9,
  ])

  stations = [cell_at(2, 2), cell_at(1, 1)]
  around = town.neighborhoods(stations, 2, downtown: cell_at(4, 2), facing: town.ring_start())
  for i in 0..stations.size {
    Console.print("list:   {show(around.list(i))}")
    Console.print("totals: {show(around.ring_totals(i))}")
  }
}
```
```text
list:   50 0 15 40 30 10 20 2 4 5 0 1 3 9 6 2 3 4 7
totals: 50 115 46
list:   10 20 50 30 6 2 3 7 0 15 40 3 9 - 1 - - - 4
totals: 10 111 -
```
Each list has the station's own cell, then the 6 cells around it, and then the 12 around those. Each ring goes clockwise from the corner that's nearest to downtown's direction. The 0 in the first list is real demand. The second station's outer ring crosses the edge of the town, so some of its cells are absent, and it has no total.

For a longer example that draws a city at each step, run `stet run demo/main.stet`.

## Reading a source
A source is a rectangle of any one number type, listed row by row from the northwest. Its layout says how it's staggered, and whether its hexagons have pointy or flat tops.

| Layout | Tops | What's staggered |
|-|-|-|
| `:odd_rows`, `:even_rows` | pointy | Those rows, counting from 0, sit half a cell to the east. |
| `:odd_columns`, `:even_columns` | flat | Those columns sit half a cell to the south. |
| `:slanted_rows`, `:slanted_columns` | pointy, flat | Each row sits half a cell further east than the last, or each column further south. The column is `q` and the row is `r`. |

A *slot* is a column and row in a layout, and a *cell* is a `Hex { q, r }` in slanted (axial) coordinates. `layout.hex_at(column, row)` finds a slot's cell, and `layout.slot_of(cell)` goes back.

| Call | What it does |
|-|-|
| `HexMap.from_values(layout, width, height, values)` | Reads a full rectangle, from column 0 and row 0. Every value counts as present, even a NaN. |
| `HexMap.from_cells(layout, width, height, cells)` | Reads optionals, where `none` is an absent cell. |
| `HexMap.from_values_at(layout, left, top, width, height, values)`, `from_cells_at` | Read a tile whose first slot is at the city's column `left` and row `top`, which may be odd or negative. A row or column is staggered by its number in the city, and not in the tile. |
| `HexMap.from_pairs(tops, pairs)` | Builds a map from `(cell, value)` pairs in any order. |

Take care if a source lists its southern row first:
- With staggered rows, read it as it is, and then mirror the map and its stations `:north_south`.
- With staggered columns, reverse the order of its rows before you read it, and count its stations' rows from the north. A mirror would stagger the columns the other way, and so pair the wrong neighbors.

## Neighborhoods and totals
`map.neighborhoods(stations, radius, downtown, facing)` turns each neighborhood by a multiple of 60 degrees, so that downtown is nearest to the bearing `facing`. In a tie, downtown ends 30 degrees clockwise of it. A station in downtown's own cell isn't turned, and its turn of 0 looks like any other.

A bearing is clockwise from north, as in `Bearing.from_degrees(90.0)`. Each ring starts at `map.ring_start()`, which is 330 degrees for pointy tops and 0 for flat ones. If you pass that as `facing`, lists from both kinds of map line up. To choose your own turns, such as `measured.turn_toward(facing)`, call `map.neighborhoods_turned(stations, radius, turns)`.

In the result, `list(i)` is station `i`'s list, `ring(i, distance)` is one ring of it, `turns[i]` is its turn, and `offsets()` says where each position is. `ring_totals(i)` has a total for the station's own cell and for each ring, in the map's number type.

- A ring with an absent cell has `none` for its total, since adding up the rest would count that cell as zero. If you want the sum of just the cells that are there, add up `ring(i, distance)` yourself.
- If one ring's total doesn't fit the type, the call fails, and gives none of that station's totals. A running total may go out of range on the way round, so the turn makes no difference.
- Floats are added in the order of the list, so their rounding can depend on the turn. For money, use an exact decimal such as `Decimal(2)`.

## Rearranging and combining maps
| Call | What it does |
|-|-|
| `map.get(cell)`, `map.entries()`, `map.cell_count()` | Give one value or `none`, all the cells with their values, and their number. Entries go row by row for pointy tops, and column by column for flat ones. |
| `map.to_grid(layout)` | Writes the smallest rectangle that holds the cells, except that a staggered one starts at an even row or column. It has `cells()`, `get(column, row)`, `left`, `top`, `width` and `height`. |
| `map.with_orientation(tops)` | Goes between pointy and flat tops, which turns the picture 30 degrees. |
| `map.turned(n)` | Turns clockwise about (0, 0), by n times 60 degrees. |
| `map.mirrored(:east_west)` | Mirrors, as does `:north_south`. A turn then gives the other four mirrors. |
| `map.sheared(steps)` | Slides row r by `steps * r` cells, or for flat tops, column q by `steps * q`. This parts some neighbors. |
| `map.moved(q, r)` | Adds a step to every cell, for a source that has another origin. |
| `map.joined(other, :refuse)` | Keeps every cell that either map has, so tiles can be joined in any order. With `:first_wins`, it takes `map`'s value where they differ. |
| `map.plus(other)`, `map.minus(other)` | Add or subtract cell by cell, and keep only the cells that both maps have. |

A `Hex` has `turned`, `mirrored`, `sheared` and `moved` too, so that stations can follow their map.

Sums, differences and totals take integers of any width, floats, Decimals, Durations and distinct numbers. Your own generic code asks for those by `T: Plain + Checked`.

## Refusals and limits
A call fails with one of these, which you can handle as in `north.joined(south, :refuse) catch Clash(clash) { … }`.

| Refusal | When |
|-|-|
| `WrongSize` | A source's width and height don't match its cells. This is checked first. |
| `WrongOrientation` | A grid's layout doesn't have the map's tops. Call `with_orientation` first. |
| `PlacedTooFar`, `MovedTooFar`, `TooFar` | Placing, moving or shearing would take a present cell more than 2^60 steps from (0, 0). |
| `RepeatedCell { cell }` | Two pairs have the same cell, even with the same value. |
| `DifferentTops` | One map has pointy tops and the other has flat ones, even if one is empty. |
| `Clash { cell }` | A join with `:refuse` finds two values that differ. Two NaNs don't differ, nor do 0 and -0. |
| `Overflow { cell }` | A sum or difference doesn't fit the type. |
| `RingOverflow { station, distance }` | A total doesn't fit the type. It has the station's index and its nearest such ring. |

If several cells repeat, clash or overflow, `cell` is the one that `entries()` would list first. Floats follow their usual arithmetic, and are never refused as too large. With floats, 0 equals -0, and a map with a NaN isn't `==` to itself.

**Some mistakes panic.** They are writing a `Hex` that's more than 2^60 steps from (0, 0), giving a radius outside 0 to 2^27, writing a grid that's more than 2^56 slots wide, asking for a station or ring that isn't there, and giving a different number of turns than stations. `Hex.at` and `hex_at` return `none` for a cell that's too far.

**Nothing is refused for the memory that it would take,** and if that runs out, the program stops. A map's memory grows with its cells and with the rows and columns that it spans, and never with the area between its cells. So do the time and memory to turn it, mirror it, change its tops or write it as a grid. Only a grid's `cells()` pays for every slot. Lying far from (0, 0) is free, but cells that are far from each other aren't:
- A map takes about 11 bytes for each row between its first and last cells, or each column for flat tops, even if it's empty. A grid takes that for each of its rows. So two cells that are 100 million rows apart take a gigabyte.
- A gap of up to 31 cells in a row is stored, so a sparse map can take 32 values' room for each cell.
- With pointy tops, a longer gap along a row is free until the map is turned or given other tops. With flat tops, so is a gap along a column, except that a grid pays for it too.
- A large shear is cheap, but turning its result pays for the whole distance, as does writing it as a grid if it has flat tops. Four cells that are sheared 100 million steps apart take over a gigabyte that way.

## What's proved, and what's only tested
The compiler proves these rules for maps of `u8`, `i32`, `Int` and `F64`, on every input for which the call returns.

- **Nothing is lost or invented.** Reading a source, turning, mirroring, shearing, moving, changing tops, writing a grid and listing entries each put every value where this page says. A zero stays a zero, and an absent cell stays absent.
- **Neighbors stay neighbors** after a turn or a mirror. In each layout, two cells are neighbors exactly when their slots touch.
- **You can get back to where you started.** Six turns, the same mirror twice, or a move and its opposite give the very same map. So does rebuilding it from its entries, or from any of its grids read at that grid's left and top.
- **It doesn't matter how a map was made.** Two with the same tops, cells and values are the very same map. Tiles of one city never clash, and if they cover it, joining them in any order gives that city.
- **Lists line up.** A list has each cell within the radius once, ring by ring, where `offsets()` says that it is after the turn. The turn that `neighborhoods` takes brings downtown's bearing closest to `facing`, and a tie ends clockwise. Working out the two bearings is only tested.
- **Arithmetic is exact.** An integer sum, difference or ring total is the true one, and a float's is what `+` or `-` gives. An absent cell never counts as zero. With integers, any two turns give a station the same totals, or the same refusal.
- **Calls are refused just when the table above says.** A repeat, a clash or an overflow names the first cell or the nearest ring that's at fault.

These are only tested:
- **That calls return.** Indexes and arithmetic are checked at run time, so a slip there would be a panic and not a wrong answer. The tests take generated maps through several calls in a row, and run two million cells on real threads.
- **Compass directions,** which are compared with plane geometry. They are the bearing between two cells or from degrees, where rings start, that a turn goes clockwise, and that a mirror swaps the directions that it names.
- **Time and memory.** The tests count both on generated sparse maps, and give each rearrangement a second on maps that are a million wide.
- **Other number types.** The tests turn `u16`, and add, subtract and total each width of integer, `F32`, a Decimal, a Duration and a distinct number.
- **A few details.** They are that a grid's rectangle is the smallest, which of the cells at fault a failed shear names, and what `==` says of grids and of maps that aren't of `Int`.

## Speed
A turn takes one pass over a map's values, and large jobs use every core. Reversals and transposes use vector instructions. Shifting a row doesn't, since it only changes the column at which the row is recorded to start. When shifted rows are written to a grid or moved, their values are copied in bulk, and that copy uses vectors.

These times are for one hour's Int counts in 1000 by 1000 slots, with 1% holes, on four cores. bench/week.stet ran on a Xeon, with a city that's a disc, and peaked at 48 MB, of which 9 were the source. bench/sources.stet ran on an EPYC, with the whole square.

| bench/week.stet | Time | bench/sources.stet | Time |
|-|-|-|-|
| Reading the source | 1.0 ms | Reading the source | 0.6 ms |
| Writing a slanted grid | 0.6 ms | Reading it at a place | 0.8 ms |
| Listing the grid's cells | 0.6 ms | A move | 0.3 ms |
| A turn of 60 degrees | 0.6 ms | A join that checks every cell | 1.3 ms |
| A mirror or a half turn | 0.3 ms | A sum or a difference | 0.9 ms |
| 20,000 neighborhoods of radius 5 | 2.1 ms | Pairs in order, or shuffled | 4.4 or 27 ms |
| Their totals, on one core | 2.5 ms | Reading and joining 400 tiles | 170 ms |

Each join copies both maps. So with many tiles, join each row of tiles first and then the rows, which takes those 400 about 40 ms.

bench/sparse.stet gives the slowest call of each kind on a sparse map, on four Xeon cores. All but the city are a million cells wide and high. Cells are turned in squares of 32 by 32, so one that's alone in its square costs the most.

| Map | Turn | Mirror | Change of tops | Grid | Peak |
|-|-|-|-|-|-|
| `corners`: four cells | 30 ms | 10 ms | 10 ms | 15 ms | 48 MB |
| `scattered`: 20,000 cells | 40 ms | 10 ms | 30 ms | 30 ms | 53 MB |
| `roads`: two that meet | 100 ms | 50 ms | 75 ms | 70 ms | 160 MB |
| `stray`: a city of 1000 by 1000, and a cell ten million steps east | 220 ms | 85 ms | 50 ms | 100 ms | 340 MB |
| `crowded`: a million scattered cells | 800 ms | 30 ms | 670 ms | 610 ms | 170 MB |

To measure your own machine, run `stet build bench/week.stet -o tmp/week && tmp/week 3`. The others are built in the same way. bench/sources.stet takes no argument, bench/sparse.stet takes a map's name, and bench/main.stet times each call on a square whose side you give.

## A guide to the source
A map is stored as rows in slanted coordinates, and one with flat tops is stored transposed. The code uses four words for that storage:
- A **band** is 32 rows that are stored together. It's the work that one core takes at a time.
- A **span** is a part of one row, from a present cell to a present cell, whose values are stored side by side. It keeps its small holes, and a gap of 32 cells or more starts a new span.
- A **mark** is the bit that says whether a stored cell is present or is a hole. Marks are handled in words of 32.
- A **lane** is a position from 0 to 31: that of a row in its band, or of a mark in its word.

| Job | Files |
|-|-|
| The public calls | Start at hexmap.stet. What its calls fail with is in refusals.stet, and their private steps are in hexmap_steps.stet. package.stet gives the version of Stet. |
| Single cells | hex.stet has coordinates, layout.stet has slots, and bearing.stet chooses turns. |
| Storage | rows.stet holds the values, and shape.stet says which cells there are. That's a list of bands (band.stet), whose bits marks.stet handles. |
| Reading | reading.stet reads rectangles, and pairs.stet reads pairs. |
| Writing | entries.stet lists cells, and grid.stet writes a grid, whose rows listing.stet lists. |
| Rearranging | slide.stet describes moves of whole rows, recipe.stet builds each turn and mirror, and placing.stet keeps moves and shears in range. |
| Transposing | transpose.stet swaps rows with columns. reach.stet finds the parts that have cells, and squares.stet transposes their marks. |
| Arithmetic | combining.stet joins, adds and subtracts maps, totals.stet adds up a ring, and checked.stet says what fits each type. |
| Neighborhoods | neighborhood.stet cuts them out, order.stet orders their cells, and patch.stet is the quick way for a small one. |
| The terms that claims use | They're in hexmap_rules.stet, band_rules.stet, shape_rules.stet and transpose_rules.stet. |
| Proofs | proved.stet gathers the laws in laws/, which relate several calls. canonical.stet proves that a map can be stored in only one way, and the other lemmas are in proofs/. |

A module's tests are beside it, in a .tests file, and the scripts that run large maps are in test/. `stet prove` and `stet test --scripts` check everything. NOTES.md has the rules that must always hold.
