# Notes

## Open questions
None.

## Rules that must always hold
1. Cells that were neighbors are still neighbors after a conversion, a turn, a mirror or a move. A shear parts some, and promises only to lose no value.
2. Six turns give back exactly the map that I started with, down to the last integer.
3. No value is lost, changed, repeated or invented when a map is rearranged.
4. Each neighborhood takes the turn that brings downtown closest to the bearing that I asked for, and a tie always goes the same way.
5. A cell beyond the map is absent. It never reads as zero demand, and a real zero never reads as absent.
6. The same position in two stations' lists means the same place relative to the station, once both are turned.
7. Two maps with the same tops, cells and values are equal, however each was made. The one exception, here and below, is that a NaN is a value, and a map that holds one isn't `==` to itself.
8. However I cut a city into tiles, overlapping or not, reading each at its place and joining them in any order gives a map equal to the city read whole.
9. A map comes back equal from its own list of cells, from a move and the opposite move, and from any of its grids read at that grid's left and top.
10. No sum or difference treats an absent cell as zero, or wraps around.
11. The same position in two stations' totals means the same distance from the station.
12. With integers, a station's totals don't depend on the turn that it took.
13. The time to turn a map, mirror it, change its tops or write it as a grid grows with its cells plus the rows and columns that it spans, and never with the area between its cells.
14. So does the memory, until I list a grid's slots.

## Other rules
- Each bearing is rounded to the nearest billionth of a degree, and ties are judged after that. A NaN or an infinity isn't a bearing.
- A source whose width and height don't match its number of cells is refused. One with no cells makes an empty map.
- A map doesn't remember a source's empty margins. A grid is the smallest rectangle that holds the cells, except that a staggered one starts at an even row or column, which may be empty.
- Reading puts the source's first slot at column 0 and row 0, unless it's given a place.
- Only present cells count toward the limit on a placing or a move. So an empty source or map can be put anywhere.
- Different tops are refused before any clash or overflow. A refused placing or move names the place or the step, and not a cell.
- Where two joined values don't differ, the first map's is kept, so its 0 or -0 keeps its sign.
- A sum, a difference or a ring's total of Decimals, Durations or distinct integers is refused if it doesn't fit, as an integer's is. A Duration isn't clamped, as its own `+` would do.
- A ring that has an absent cell is never refused, however large its other values are.
- A ring of floats is added from its first value, and not from 0, so a ring of -0s totals -0.
- A station in downtown's own cell has a turn of 0, which looks like any other. Its list is the only one that depends on which way up the source was stored.
- Stations and downtown may be beyond the map, and a station may be listed twice.
- A cell is at most 2^60 steps from (0, 0). `Hex.at` and `hex_at` return none beyond that, and a shear, a placing or a move that would go further fails. Nothing is refused for the memory that it would take.
- It's the caller's mistake, and so a panic, to write a `Hex` beyond that limit, give a radius outside 0 to 2^27, write a grid that's more than 2^56 slots wide, ask for a station or ring that isn't there, or give a different number of turns than stations.
