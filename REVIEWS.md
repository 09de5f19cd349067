# Reviews

## 2027-01-08, at f38c2a6
**No bug was found.**

### What was tried
All of it was on the built program.
- About 5,000 random surveys against an independent model: excluded gaps, seasons' totals, ranges, zones, the bridge's formula, and one thread against four. A third of them also checked `pressure`, with and without `--fill`, cell by cell. All agreed, apart from six small surveys in cells of 1 km or more, whose time was placed coarsely (item 8).
- About 20,000 surveys at the limits of coordinates, cell sizes, errors, rates and gaps. None panicked or stalled.
- Odd files: CR and CR LF, a byte-order mark, stray quotes, notes that span lines and look like rows, a file cut short or given twice, odd names and numbers, and the years 0 and 9999.
- Links, pipes, redirected input, an input in the output folder, a full standard output, and three runs into one folder at once.
- The fit, on random walks with bursts, near-duplicate fixes and two collars in a herd.
- The largest map, 5,000 zones, a polygon of 50,000 corners, and 20,000 herds with no collar.

### For the owner to decide
These follow the written rules, but could mislead a planner or cost time. The likeliest to matter come first. `four.csv` is from README.md's example, and `one.csv` is from `simulate example/plan.json --herds 1 --years 1 --every-minutes 240`.

1. **`--fill` lets a few days of one collar stand for a whole species.** In four.csv, drop herd-1, and keep only July 1 to 9, 2020 of herd-2. In long-dry, zebra in the West grazing block go from 2.08 animals/km² to 0.00, and their core from 41 km² to 4. `Untracked` shows 0.0, and only standard error says that anything was filled in. Should the tables and files show the filled share?
2. **A map that misses the herds gives no warning.** With four.csv's positions in degrees, `pressure` exits with 0 and gives every zone 0.00 animals/km². With example/plan.json cut to 100 columns, the West grazing block has 88% of the year's core, and not 23%. Only the tables' off-map column, and the zone's smaller area, show why. Should it warn when much of the time, or part of a zone, is off the map?
3. **A collar that has fallen off counts as a herd that stands still.** If one.csv stays at one place from October 1, the year's core goes from 62 km² to 22, with no warning. Neither README.md nor NOTES.md mentions this.
4. **The fitted rate is fragile, as README.md says.** Its figures are right: one wild fix makes one.csv's core 79 km², and repeats after five minutes make it 29, in place of 62. Only the rate's column shows it. Should an odd rate get a warning?
5. **Very small cells shrink the wider range.** one.csv's is 316 km² in cells of 100 m, and 219 km² in cells of 4 m. README.md says only that the ranges get speckled.
6. **`--fill` can leave use untracked** (NOTES.md's open question). Without herd-4's fixes, the West grazing block has 1.57 animals/km² of all species, and not 1.65. There's a warning, but the zone table and pressure.csv don't show it.
7. **`pressure` takes minutes for many herds on a fine map.** A year of 50 herds on the largest map took 127 s, and `map` 15 s. A year of 500 herds on 2,000 by 1,500 cells took 99 s, and `map` 10 s. README.md gives the reason, but no time as long as these.
8. **A move of under half a cell can be mapped at its midpoint alone.** Take cells of 1 km from x = 0, a rate of 0, and fixes 12 hours apart at x = 700 and 1190. The east cell gets 128 s, where the formula gives it about 16,750. This could matter to a water point on a coarse map with few fixes.
9. **A cell of use can exceed 32 bits.** With cells of 1 km and 8,000 head in herd-1, four.csv puts 3,628,536,068 in a cell of zebra.all-year.use.asc. That's right, but a GIS may read a grid of whole numbers as 32-bit. No GIS was at hand to try it.
