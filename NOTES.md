# Notes

## Open questions
None.

## Rules that must always hold
1. No time is lost or made up: the seconds on the map and off its edges add up to the accepted tracking time exactly.
2. The number of threads never changes a result.
3. A gap that's too long or implies an impossible speed puts no time on the map, and is listed. Every other gap is accepted.
4. A core range always lies inside the wider range.
5. A range holds at least its share of the time, and takes the busiest land first and no more of it than it needs.
6. Each second counts in the season in which it passed.
7. Each herd is mapped with the rate that the plan gives it, or else with its own fitted rate, and that's the rate shown. A rate never changes which gaps are accepted.
8. A circle whose center is in a core range always shows some overlap with it.
9. For every species and season, the use on the map, off it and untracked adds up exactly to its head times the season's length in a 365-day year, with or without `--fill`.
10. Each part of a herd's use, and of what's filled in for a species, is its exact share, rounded up or down to a whole animal-second.
11. One species' herds never change another's results.
12. `species`, `head` and `min_tracked_days` never change the results of `map` or `simulate`.
13. Filling never lowers a cell's use.
14. No run replaces a file that it was given as input, by name or by any redirection.
15. For any one gap, the seconds in each cell, and those off the map, differ from README.md's formula by no more than a twentieth of the gap, or five minutes if that's more.

## Other rules

### Fixes and gaps
- Herds' names are compared exactly, so `Oryx` and `oryx` are two herds. ASCII spaces around a name are dropped in the fixes, but not in the plan.
- Times are rounded down to the second, and positions to the nearest meter. A leap second is read as the second after it.
- A repeated fix counts once. Two positions at one time are taken from west to east, then south to north, and the gap between them is too fast.
- A gap that breaks both limits is listed as too long. A wild fix costs the gap on each side of it, and its neighbors aren't joined up.

### The plan
- A `wander_rate` is read by its value, as `max_speed_kmh` is, so `45.150` and `"45.15"` are both 45.15.
- A species may be called `all-year`, and a season `all-species`.
- `pressure` refuses a herd that has fixes but no species. It also refuses over 292,471,208,677 head in all, counting the herds with no fix, since their animal-seconds wouldn't fit in 64 bits.
- `simulate` makes no use of `herds`, but refuses any plan that's bad in itself, as with a repeated name or sides that cross.

### Rates
- A rate is fitted from how far each fix is from the line between its neighbors. If fewer than one gap in ten meets the next, it comes from the gaps' lengths, which counts steady travel as wandering. The fit uses fixes at least five minutes apart, unless most of the herd's accepted time is in shorter gaps.
- A fitted rate is rounded only where it's shown. A herd with no accepted time shows `-`, even if the plan gives it a rate.

### Ranges and zones
- Cells that tie are in a range or out of it together, so a range may hold more than its share. A season with nothing on the map has empty ranges.
- A cell holds its west and south edges but not its east and north ones, and polygons that share a border share no cell. Zones that overlap each count the land in full.
- An outline may pass through itself exactly at a corner. Land that it goes around twice is outside it.

### Use
- What's left from rounding one cell's use is carried to the next, from west to east and then south to north, and last to the land off the map. That's done once for each herd, and once for all that `--fill` adds to a species in a season. So cells with equal time can differ by an animal-second each time, and a range can have one without the other.
- With no herds at all, `pressure` reports only `all-species`, with no use.

### Warnings
- Warnings come after the files are saved, and before the tables are printed. First are the herds with untracked use, in the herd table's order and then, for those with no fix, in the plan's. Next are the zones with no cell, and last the time off the map.
- A herd that's filled in for some seasons and not for others gets one warning, as in `is filled in wet and is untracked in dry`. Whichever has the plan's earlier season comes first.
- The warning of time off the map goes by the exact share, so just over a tenth is warned of as `10.0%`. In `pressure` that share counts what was filled in, but not what's untracked. The sums, `all-year` and `all-species`, get no such warning.

### Files and pictures
- Each file is replaced whole. Other files in the folder are left alone, even those of a season that has been renamed.
- A run that would replace an input is refused. The file behind a pipe can't be known, and standard input is an input only if the command line names it, as `-` does.
- The picture of a map with a side of over 900 cells is drawn from a sample of them, so it can miss a very small range. Its numbers are from all of them, and the grids have every cell.
- A zone's land in a picture is what's inside its outline, even where another zone overlaps it. A circle is named at its center if that's half its radius or more inside the map. A zone with no cell is named on its land too, or not at all if none is found on the map. The map's edge can cut off the ends of a name.
