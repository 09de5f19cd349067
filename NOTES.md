# Notes

## Open questions
- **What share of the time makes a range?** The spec doesn't say. The core range holds 50% and the wider range 95%, as is usual in ecology, and a plan can change both.
- **Does time off the map count toward that share?** It doesn't, since a range could then be impossible to draw. So a map that's too small understates the ranges.
- **Is there a map for each herd?** Herds are pooled, and each second of each herd counts the same, whatever the herd's size. A herd that was tracked for longer weighs more.

## Rules that must always hold
1. No time is lost or made up: the seconds on the map and off its edges add up to the accepted tracking time exactly.
2. The number of threads never changes a result.
3. A gap that's too long or implies an impossible speed puts no time on the map, and is listed. Every other gap is accepted.
4. A core range always lies inside the wider range.
5. A range holds at least its share of the time, and takes the busiest land first and no more of it than it needs.
6. Each second counts in the season in which it passed.
