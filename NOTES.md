# Notes

## Rules that must always hold
1. Cells that were neighbors are still neighbors after a conversion, a turn, a mirror or a move. A shear parts some, and promises only to lose no value.
2. No value is lost, changed, repeated or invented when a map is rearranged.
3. An absent cell, such as one beyond the map, never reads as zero demand or counts as zero in a sum or difference. A real zero never reads as absent.
4. No sum or difference wraps around.
5. Two maps with the same tops, cells and values are equal, however each was made. The one exception, here and below, is that a NaN is a value, and a map that holds one isn't `==` to itself.
6. A map comes back equal, down to the last integer, from six turns, from a move and the opposite move, from its own list of cells, and from any of its grids read at that grid's left and top.
7. However I cut a city into tiles, overlapping or not, reading each at its place and joining them in any order gives a map equal to the city read whole.
8. Each neighborhood takes the turn that brings downtown closest to the bearing that I asked for, and a tie always goes the same way.
9. The same position in two stations' lists means the same place relative to the station, once both are turned. In their totals, it means the same distance from the station.
10. With integers, a station's totals don't depend on the turn that it took.
11. The time and memory to turn a map, mirror it, change its tops or write it as a grid grow with its cells plus the rows and columns that it spans, and never with the area between its cells. Only listing a grid's slots pays for that area.

## Other rules
- Each bearing is rounded to the nearest billionth of a degree, and ties are judged after that. A NaN or an infinity isn't a bearing.
- A source with no cells makes an empty map. An empty source or map can be put anywhere.
- A map doesn't remember a source's empty margins. The even row or column at which a staggered grid starts may be empty.
- Different tops are refused before any clash or overflow. A refused placing or move names the place or the step, and not a cell.
- Where two joined values don't differ, the first map's is kept, so its 0 or -0 keeps its sign.
- A sum, a difference or a ring's total of Durations is refused if it doesn't fit, and isn't clamped as a Duration's own `+` would do.
- A ring that has an absent cell is never refused, however large its other values are.
- A ring of floats is added from its first value, and not from 0, so a ring of -0s totals -0.
- Only the list of a station in downtown's own cell depends on which way up the source was stored.
- Stations and downtown may be beyond the map, and a station may be listed twice.
