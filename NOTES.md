# Notes

## Open questions
- **What share of the time makes a range?** The spec doesn't say. The core range holds 50% and the wider range 95%, as is usual in ecology, and a plan can change both.
- **Does time off the map count toward that share?** It doesn't, since a range could then be impossible to draw. So a map that's too small understates the ranges.
- **Is there a map for each herd?** Herds are pooled, and each second of each herd counts the same, whatever the herd's size. A herd that was tracked for longer weighs more.
- **How large may a map be?** The spec gives no limit. A side has at most 10,000 cells, which takes 1 to 2 GB, so that a slip in the plan is refused and doesn't exhaust the memory.
- **Is one rate of wandering enough for a herd?** It's an average over the whole track. A few wild fixes that are within the speed limit can double it. Bursts of over five minutes in which the herd hardly moves can bring it to 0, which makes each bridge as narrow as a fix and can halve the ranges. The plan could set the rate instead, or the report could show it.
- **Should a zone count parts of cells?** It has the cells whose centers are in it. So a water point that's smaller than a cell may have none, and show no overlap even inside a core range.
- **Are `Oryx` and `oryx` one herd?** They're two, since names are compared exactly, apart from ASCII spaces around them. If both are used over one period, its time counts twice.
- **Should a run replace its folder as a whole?** It replaces a file at a time. One that's killed or fills the disk leaves new files beside old ones, and a renamed season's files stay.
- **Must a picture show every cell of a range?** Above 900 cells a side it's sampled, so a range or a trail that's a pixel or so wide can be missing from it. The grids have every cell.

## Rules that must always hold
1. No time is lost or made up: the seconds on the map and off its edges add up to the accepted tracking time exactly.
2. The number of threads never changes a result.
3. A gap that's too long or implies an impossible speed puts no time on the map, and is listed. Every other gap is accepted.
4. A core range always lies inside the wider range.
5. A range holds at least its share of the time, and takes the busiest land first and no more of it than it needs.
6. Each second counts in the season in which it passed.

## Other rules
- Months are in UTC, and a season's map pools all the years.
- Times are rounded down to the second, and positions to the nearest meter. A leap second is read as the second after it.
- A repeated fix counts once. Two positions at one time are taken from west to east, then south to north, and the gap between them is too fast.
- A gap that's exactly at a limit is accepted. One that breaks both is listed as too long.
- A wild fix costs the gap on each side of it. Its neighbors aren't joined up.
- One unreadable row refuses the whole file, with its line number, before anything is written.
- A fix's error is the same all along a bridge, so the blur is never wider than it is midway. Horne's formula shrinks it there, which can make a short bridge narrowest midway.
- A herd's rate of wandering is fitted from fixes at least five minutes apart, unless most of its accepted time is in shorter gaps. Every accepted gap is still mapped.
- The rate comes from how far each fix is from the line between its neighbors. If fewer than one gap in ten meets the next, it comes from the gaps' lengths, which counts steady travel as wandering.
- Cells with equal time are in a range or out of it together, so a range may hold more than its share.
- A season with no time on the map has empty ranges, and its percentages are shown as `-`.
- A cell is in a zone if its center is, and only a zone's part on the map is measured. Polygons that share a border share no cell. Zones that overlap each count the land in full.
- Each output file is replaced whole, and never if it's an input, whether that's named or redirected with `<`. Such a run is refused before anything is written. The file behind a pipe can't be known. Other files in the folder are left alone, even those of a season that has been renamed.
- The picture of a map with a side of over 900 cells is drawn from a sample of them. Its numbers are from all of them.
- Simulated fixes start on January 1, 2020.
