# Notes

## Open questions
- **What is "the requested bearing"?** It's taken to be the compass bearing at which downtown should lie once a neighborhood has been turned. Someone who has a measured bearing for each station can choose the turns from those instead.
- **How are ties settled?** The turn that leaves downtown 30 degrees clockwise of the requested bearing wins. Unlike "the smaller turn", that doesn't depend on which way up the source was stored.
- **What about a station in downtown's own cell?** It has no bearing, so its neighborhood isn't turned. Its list is then the only one that depends on which way up the source was stored, and its turn of 0 looks like any other. It could be marked as having no turn instead.
- **Must a shear keep neighbors together?** It can't: any shear parts the neighbors along one of the three axes. So that rule is kept for conversions, turns and mirrors, and a bare shear promises only to lose no value.
- **Should a very large shear be refused?** Any shear that keeps its cells in range is allowed, but a later turn, change of tops or grid takes memory for every row or column that it spans, and may run out. The alternatives are a limit on a map's span, or storage that skips empty stretches.
- **Is a NaN in a source a missing cell?** It's taken to be a value, and only `none` is absent. A map that holds one isn't `==` to itself, which is the one exception to rule 7. It could be read as absent, or refused.

## Rules that must always hold
1. Cells that were neighbors are still neighbors after a conversion, a turn or a mirror.
2. Six turns give back exactly the map that I started with, down to the last integer.
3. No value is lost, changed, repeated or invented when a map is rearranged.
4. Each neighborhood takes the turn that brings downtown closest to the bearing that I asked for, and a tie always goes the same way.
5. A cell beyond the map is absent. It never reads as zero demand, and a real zero never reads as absent.
6. The same position in two stations' lists means the same place relative to the station, once both are turned.
7. Two maps with the same tops, cells and values are equal, however each was made.

## Other rules
- Each bearing is rounded to the nearest billionth of a degree, and ties are judged after that. A NaN or an infinity isn't a bearing.
- A source whose width and height don't match its number of cells is refused. One with no cells makes an empty map.
- A map doesn't remember a source's empty margins. A grid is the smallest rectangle that holds the cells, except that a staggered one starts at an even row or column, which may be empty.
- Reading always puts the source's first slot at (0, 0). So a grid that's read back is the same map, moved by its `left` and `top`.
- Stations and downtown may be beyond the map, and a station may be listed twice.
- A cell is at most 2^60 steps from (0, 0). `Hex.at` and `hex_at` return none beyond that, and a shear that would go further fails.
- It's the caller's mistake, and so a panic, to write a `Hex` beyond that limit, give a radius outside 0 to 2^27, ask for a station or ring that isn't there, or give a different number of turns than stations.
