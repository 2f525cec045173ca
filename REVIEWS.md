# Reviews
Since these were written, the slow turn and the large grids have been fixed, and README.md points to a Decimal for money. The owner has decided that their other points stay as they are.

## 2027-01-09, after ring totals
I found one bug, which is in time, and no wrong answer.

### Bug: turning a sparse map takes the square of its span
**Input.** Four cells:
```stet
n = 1_000_000
map = HexMap<Int>.from_pairs(:pointy_top, [
  (Hex { q: 0, r: 0 }, 1), (Hex { q: n, r: 0 }, 2), (Hex { q: 0, r: n }, 3), (Hex { q: n, r: n }, 4),
])
_ = map.turned(2)
```
Scattered cells do it too: give `from_pairs` 20,000 cells with q and r drawn below n, and call `turned(1)`. That's what a list of pickups on a fine grid over a wide region looks like.

**The right answer** comes in well under a second. README.md says that a turn takes one pass over the values, and prices distance by the row: 3 ms for cells a million rows apart. The same four cells take 32 ms to turn once, and two cells a million rows apart take at most 11 ms for any turn.

**What it did.** It took over a minute, and ten times the span cost about a hundred times as much. These are from `stet build`, on four cores:

| n | Four cells, `turned(1)` | Four cells, `turned(2)` | 20,000 cells, `turned(1)` |
|-|-|-|-|
| 100,000 | 2 ms | 0.8 s | 0.9 s |
| 300,000 | 10 ms | 6.9 s | 6.5 s |
| 1,000,000 | 32 ms | 77 s | 86 s |

On the four cells, `turned(5)` and `with_orientation(:flat_top)` are as slow as `turned(2)`. A city that's 1000 cells across is unaffected.

### For the owner to decide
README.md or NOTES.md gives each of these, so they aren't bugs. I tried each, and it could hurt a user.
- **One stray cell can stop the program.** `from_pairs` with (0, 0) and (0, 2^50), as from one corrupt record, stops with "The program ran out of memory", and doesn't name the cell. Should that be a refusal?
- **A few holes take away many totals.** With 1% holes and radius 5, 5,119 of 20,000 stations had no total for their outer ring, and 12,037 lacked at least one total. Do you want a call for the sum and count of the present cells?
- **One ring's overflow takes away all of a station's totals.** A `u8` map with 9 in every cell is refused at radius 5, since 30 times 9 is 270. The five totals that fit aren't given.
- **A station in downtown's own cell isn't aligned, and nothing marks it.** Its turn of 0 looks like any other. When I turned a city with its 20,000 stations, that station's list was the only one that changed.

### What I tried
All of it was from a separate program that imports the package.
- 4,000 random cities against a plain table of cells, in all six layouts, around (0, 0) and at the 2^60 limit. They were joined from tiles with sides of 0 to 100, from nearly empty to full, and then added, subtracted, turned, mirrored, written as grids and read back. The types were `u8`, `i8`, `i16`, `u64`, `Int`, `i128`, `F32`, a Decimal, a Duration and a distinct integer.
- Lists and ring totals on those, at radii from 0 to 33, against looking up each cell and adding in `i128`. That covered which cell or ring a refusal names. Each chosen turn and tie was compared with plane geometry.
- The extreme Ints as sizes, places, steps, turns and slots. Nothing panicked.
- Bearings of 1e22, 1e300 and just under 0 and 360, NaNs and -0 in `==`, NaNs in a join, and totals of a distinct float.
- The same million-cell city under each turn and both kinds of tops. Its 20,000 stations' totals took 1.2 ms.
- Times for thin, diagonal, clustered and scattered maps, and README.md's three examples, which print what it shows.

## 2027-01-09, a second review of the same code
I looked where the review above didn't, and found no new bug.

### More inputs for the open bug
Turning a sparse map still takes the square of its span. A fix should be tried on these too:
- **A grid of a map with flat tops.** Give the four cells above `:flat_top`, and call `to_grid(:slanted_columns)`. It takes 0.3 s for n = 100,000, and 33 s for a million.
- **A map that's all in one piece.** Join the `:odd_rows` sources n by 1 and 1 by n, like two roads that meet. For n = 1,000,000, `turned(1)` and `turned(4)` take about 25 s, and the other turns under 50 ms. For 100,000, they take 0.3 s.

### For the owner to decide
README.md gives each of these, so they aren't bugs. I tried each, and it could hurt a user.
- **A grid of scattered cells takes nearly its whole rectangle, even without `cells()`.** For 20,000 Int cells in a square 20,000 wide, `to_grid` peaks at 3 GB. One stray cell 10 million steps east of a 1000 by 1000 city makes it take 2.5 GB. "A `Grid` leaves out most of its empty margins" could lead a user to expect far less.
- **A large shear succeeds, and a later call stops the program.** A 2 by 2 map can be sheared by 10^12, and `to_grid` on that runs out of memory, with no refusal.
- **Float totals nearly always depend on the turn.** With fares such as 12.34 in `F64` and a radius of 5, 19,599 of 20,000 stations' totals weren't `==` after one more turn. The ticket asks for that order of adding. Should README.md point to a Decimal for money?
- **A sum drops cells without saying so.** Adding two maps that don't overlap, as when one was read at the wrong place, gives an empty map and no refusal.

### What I tried
All of it was from a separate program that added the package with `stet add`.
- 4,000 random `u32` maps, each through ten steps drawn from shears, moves, changes of tops, turns, mirrors, joins, sums and grids, against a plain list of cells. They had gaps of 30 to 32 cells and of 2^60 along a row, and were pushed against each edge of the range. I checked each refusal, that a failed shear names a cell that's at fault, that a grid is the smallest, and that both kinds of tops give the same lists. I ran 400 more on one core, and 200 under valgrind.
- A million bearings, each from its own degrees and in an exact tie.
- Sums, differences and totals of `Decimal(0)`, `Decimal(18)`, a generic distinct number, a distinct `i128`, and a distinct `u8` with a wrapping `plus` of its own. None wrapped. A type with a range, such as `Size`, is refused when the caller is compiled.
- Times for two million pairs that are all the same, repeated or reversed, for a row of a million separate cells, for thin and sheared cities, and for radii up to 2000. No call took a second. 20,000 stations' totals took about 2 ms at most, in each of six number types, even when nearly all overflow.
- 3,000 cities of changing sizes in one run, which peaked at 55 MB, against 51 MB for 100.
- The caller's `stet release` with eight number types that aren't proved, its `stet prove deps`, and a simulated test in which six tasks turn and total one city at once. All passed.
- The demo, bench/week.stet and bench/sources.stet. The last took two to three times README.md's figures on this machine.
