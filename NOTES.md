# Notes

## Open questions
None.

## Rules that must always hold
1. No time is lost or made up: the seconds on the map and off its edges add up to the accepted tracking time exactly.
2. The number of threads never changes a result.
3. A gap that's too long or implies an impossible speed puts no time on the map, and is listed. Every other gap is accepted.
4. A core range always lies inside the wider range.
5. A range holds at least its share of the time, and takes the busiest land first and no more of it than it needs.
6. Each second counts in the season in which it passed.
7. Each herd is mapped with the rate that the plan gives it, or else with its own fitted rate, and that's the rate shown. A rate never changes which gaps are accepted.
8. A circle whose center is in a core range always shows some overlap with it.
9. For every species and season, the use on the map, off it and untracked adds up exactly to its head times the season's length in a 365-day year, with or without `--fill`.
10. Each part of a herd's use, and of what's filled in for a species, is its exact share, rounded up or down to a whole animal-second.
11. One species' herds never change another's results.
12. `species`, `head` and `min_tracked_days` never change the results of `map` or `simulate`.
13. Filling never lowers a cell's use.
14. No run replaces a file that it was given as input, by name or by any redirection.
15. For any one gap, the seconds in each cell, and those off the map, differ from README.md's formula by no more than a twentieth of the gap, or five minutes if that's more.

## Other rules
- By default the core range holds 50% of the time on the map, and the wider range 95%. Time off the map doesn't count, so a map that's too small understates the ranges.
- In `map`, herds are pooled, and each second of each herd counts the same. A herd that was tracked for longer weighs more.
- A map's side has at most 10,000 cells.
- `Oryx` and `oryx` are two herds. The fixes' names are compared exactly, apart from ASCII spaces around them.
- Months are in UTC, and a season's map pools all the years.
- Times are rounded down to the second, and positions to the nearest meter. A leap second is read as the second after it.
- A repeated fix counts once. Two positions at one time are taken from west to east, then south to north, and the gap between them is too fast.
- A gap that's exactly at a limit is accepted. One that breaks both is listed as too long.
- A wild fix costs the gap on each side of it. Its neighbors aren't joined up.
- One unreadable row refuses the whole file, with its line number, before anything is written.
- A fix's error is the same all along a bridge, so the blur is never wider than it is midway. Horne's formula shrinks it there, which can make a short bridge narrowest midway.
- A herd's rate of wandering is fitted from fixes at least five minutes apart, unless most of its accepted time is in shorter gaps. Every accepted gap is still mapped.
- The rate comes from how far each fix is from the line between its neighbors. If fewer than one gap in ten meets the next, it comes from the gaps' lengths, which counts steady travel as wandering.
- A fitted rate is rounded only where it's shown. A herd with no accepted time shows `-`, even if the plan gives it a rate.
- A name in the plan's `herds` isn't trimmed. A `wander_rate` is read by its value, as `max_speed_kmh` is, so `45.150` and `"45.15"` are both 45.15.
- A listed herd needs a fix only if it has a `wander_rate`. So `map` doesn't notice a misspelled name that has only `species` and `head`. `pressure` does, since the real herd's fixes then have no species.
- `simulate` makes no use of `herds`, but it refuses a plan with a bad entry or a repeated name, as it does any bad plan.
- Cells with equal time are in a range or out of it together, so a range may hold more than its share.
- A season with no time on the map has empty ranges, and its percentages are shown as `-`.
- A cell is in a zone if its center is. A circle also has the cell that holds its own center, and a cell holds its west and south edges but not its east and north ones. Only a zone's part on the map is measured. Polygons that share a border share no cell. Zones that overlap each count the land in full.
- An outline that passes through itself exactly at a corner has no sides that cross, so it's accepted. Land that it goes around twice is outside it. `simulate` refuses sides that cross too.
- Zones with no cell are named after the files are saved, and before the tables are printed. Herds with untracked use are named just before them, in the herd table's order, and then those with no fix, in the plan's.
- The warning of time off the map goes by the exact share, so just over a tenth is warned of as `10.0%`. With `--fill`, it's a share of the filled use, as in the table.
- A herd that's filled in for some seasons and not for others gets one warning, as in `is filled in wet and is untracked in dry`. Whichever has the plan's earlier season comes first.
- What's left from rounding one cell's use is carried to the next, from west to east and then south to north, and last to the land off the map. So cells with equal time can differ by an animal-second for each herd, and a range can have one without the other.
- `--fill` divides all of a species' untracked use in a season at once, and rounds it in the same way. If the tracked herds were only off the map, all of it goes there.
- Use that `--fill` leaves untracked, because its species has no tracked herd in that season, is untracked in `all-species` and `all-year` too. The run still exits with 0.
- A herd that's tracked for exactly `min_tracked_days` counts as tracked. Its time off the map counts toward that.
- A species may be called `all-year`, and a season `all-species`.
- With no herds at all, `pressure` reports only `all-species`, with no use, and `-` for each zone.
- `pressure` refuses a plan with over 292,471,208,677 head in all, counting the herds with no fix, since their animal-seconds wouldn't fit in 64 bits.
- Output files are replaced one at a time. Each is replaced whole. A run that would replace an input is refused before anything is written. The file behind a pipe can't be known, and standard input is an input only if the command line names it, as `-` does. Other files in the folder are left alone, even those of a season that has been renamed.
- The picture of a map with a side of over 900 cells is drawn from a sample of them, so it can miss a very small range. Its numbers are from all of them, and the grids have every cell.
- A zone's land in a picture is what's inside its outline, even where another zone overlaps it. A circle is named at its center if that's half its radius or more inside the map. A zone with no cell is named on its land too, or not at all if none is found on the map. The map's edge can cut off the ends of a name.
- Simulated fixes start on January 1, 2020.
