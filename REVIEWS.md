# Reviews

## 2027-01-09, after ring totals
I found one bug, which is in time, and no wrong answer.

### Bug: turning a sparse map takes the square of its span
**Input.** Four cells:
```stet
n = 1_000_000
map = HexMap<Int>.from_pairs(:pointy_top, [
  (Hex { q: 0, r: 0 }, 1), (Hex { q: n, r: 0 }, 2), (Hex { q: 0, r: n }, 3), (Hex { q: n, r: n }, 4),
])
_ = map.turned(2)
```
Scattered cells do it too: give `from_pairs` 20,000 cells with q and r drawn below n, and call `turned(1)`. That's what a list of pickups on a fine grid over a wide region looks like.

**The right answer** comes in well under a second. README.md says that a turn takes one pass over the values, and prices distance by the row: 3 ms for cells a million rows apart. The same four cells take 32 ms to turn once, and two cells a million rows apart take at most 11 ms for any turn.

**What it did.** It took over a minute, and ten times the span cost about a hundred times as much. These are from `stet build`, on four cores:

| n | Four cells, `turned(1)` | Four cells, `turned(2)` | 20,000 cells, `turned(1)` |
|-|-|-|-|
| 100,000 | 2 ms | 0.8 s | 0.9 s |
| 300,000 | 10 ms | 6.9 s | 6.5 s |
| 1,000,000 | 32 ms | 77 s | 86 s |

On the four cells, `turned(5)` and `with_orientation(:flat_top)` are as slow as `turned(2)`. A city that's 1000 cells across is unaffected.

### For the owner to decide
README.md or NOTES.md gives each of these, so they aren't bugs. I tried each, and it could hurt a user.
- **One stray cell can stop the program.** `from_pairs` with (0, 0) and (0, 2^50), as from one corrupt record, stops with "The program ran out of memory", and doesn't name the cell. Should that be a refusal?
- **A few holes take away many totals.** With 1% holes and radius 5, 5,119 of 20,000 stations had no total for their outer ring, and 12,037 lacked at least one total. Do you want a call for the sum and count of the present cells?
- **One ring's overflow takes away all of a station's totals.** A `u8` map with 9 in every cell is refused at radius 5, since 30 times 9 is 270. The five totals that fit aren't given.
- **A station in downtown's own cell isn't aligned, and nothing marks it.** Its turn of 0 looks like any other. When I turned a city with its 20,000 stations, that station's list was the only one that changed.

### What I tried
All of it was from a separate program that imports the package.
- 4,000 random cities against a plain table of cells, in all six layouts, around (0, 0) and at the 2^60 limit. They were joined from tiles with sides of 0 to 100, from nearly empty to full, and then added, subtracted, turned, mirrored, written as grids and read back. The types were `u8`, `i8`, `i16`, `u64`, `Int`, `i128`, `F32`, a Decimal, a Duration and a distinct integer.
- Lists and ring totals on those, at radii from 0 to 33, against looking up each cell and adding in `i128`. That covered which cell or ring a refusal names. Each chosen turn and tie was compared with plane geometry.
- The extreme Ints as sizes, places, steps, turns and slots. Nothing panicked.
- Bearings of 1e22, 1e300 and just under 0 and 360, NaNs and -0 in `==`, NaNs in a join, and totals of a distinct float.
- The same million-cell city under each turn and both kinds of tops. Its 20,000 stations' totals took 1.2 ms.
- Times for thin, diagonal, clustered and scattered maps, and README.md's three examples, which print what it shows.
