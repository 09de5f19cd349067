# Reviews

## 2027-01-08, at f38c2a6
**No bug was found.**

### What was tried
All of it was on the built program.
- About 5,000 random surveys against an independent model: excluded gaps, seasons' totals, ranges, zones, the bridge's formula, and one thread against four. A third of them also checked `pressure`, with and without `--fill`, cell by cell. All agreed, apart from six small surveys in cells of 1 km or more, whose time was placed coarsely (item 8).
- About 20,000 surveys at the limits of coordinates, cell sizes, errors, rates and gaps. None panicked or stalled.
- Odd files: CR and CR LF, a byte-order mark, stray quotes, notes that span lines and look like rows, a file cut short or given twice, odd names and numbers, and the years 0 and 9999.
- Links, pipes, redirected input, an input in the output folder, a full standard output, and three runs into one folder at once.
- The fit, on random walks with bursts, near-duplicate fixes and two collars in a herd.
- The largest map, 5,000 zones, a polygon of 50,000 corners, and 20,000 herds with no collar.

### For the owner to decide
These follow the written rules, but could mislead a planner or cost time. The likeliest to matter come first. `four.csv` is from README.md's example, and `one.csv` is from `simulate example/plan.json --herds 1 --years 1 --every-minutes 240`.

1. **`--fill` lets a few days of one collar stand for a whole species.** In four.csv, drop herd-1, and keep only July 1 to 9, 2020 of herd-2. In long-dry, zebra in the West grazing block go from 2.08 animals/km² to 0.00, and their core from 41 km² to 4. `Untracked` shows 0.0, and only standard error says that anything was filled in. Should the tables and files show the filled share?
2. **A map that misses the herds gives no warning.** With four.csv's positions in degrees, `pressure` exits with 0 and gives every zone 0.00 animals/km². With example/plan.json cut to 100 columns, the West grazing block has 88% of the year's core, and not 23%. Only the tables' off-map column, and the zone's smaller area, show why. Should it warn when much of the time, or part of a zone, is off the map?
3. **A collar that has fallen off counts as a herd that stands still.** If one.csv stays at one place from October 1, the year's core goes from 62 km² to 22, with no warning. Neither README.md nor NOTES.md mentions this.
4. **The fitted rate is fragile, as README.md says.** Its figures are right: one wild fix makes one.csv's core 79 km², and repeats after five minutes make it 29, in place of 62. Only the rate's column shows it. Should an odd rate get a warning?
5. **Very small cells shrink the wider range.** one.csv's is 316 km² in cells of 100 m, and 219 km² in cells of 4 m. README.md says only that the ranges get speckled.
6. **`--fill` can leave use untracked** (NOTES.md's open question). Without herd-4's fixes, the West grazing block has 1.57 animals/km² of all species, and not 1.65. There's a warning, but the zone table and pressure.csv don't show it.
7. **`pressure` takes minutes for many herds on a fine map.** A year of 50 herds on the largest map took 127 s, and `map` 15 s. A year of 500 herds on 2,000 by 1,500 cells took 99 s, and `map` 10 s. README.md gives the reason, but no time as long as these.
8. **A move of under half a cell can be mapped at its midpoint alone.** Take cells of 1 km from x = 0, a rate of 0, and fixes 12 hours apart at x = 700 and 1190. The east cell gets 128 s, where the formula gives it about 16,750. This could matter to a water point on a coarse map with few fixes.
9. **A cell of use can exceed 32 bits.** With cells of 1 km and 8,000 head in herd-1, four.csv puts 3,628,536,068 in a cell of zebra.all-year.use.asc. That's right, but a GIS may read a grid of whole numbers as 32-bit. No GIS was at hand to try it.

## 2027-01-08, at bba6ea1
This review looked where the one above didn't. **It found two bugs, and no wrong number.** `one.csv` and `four.csv` are as above.

### Bugs
1. **Redirected fixes are saved over if a line of them was read first.** The fixes are lost, though it takes a file that has an output's name, in the output folder.
   - Input: an export whose title line has to be skipped.

         mkdir maps; (echo Title; cat one.csv) > maps/overlap.csv
         { read -r title; rangemap map example/plan.json - --out maps; } < maps/overlap.csv

   - Right answer: exit 2 with `overlap.csv would replace an input`, and nothing written, as for one.csv with a plain `<`. NOTES.md says that a file is never replaced if it's an input, "whether that's named or redirected with `<`", and excepts only pipes.
   - What it did: it exited with 0 and no warning, and the file's 2,116 lines became the 16 of the overlap table. The same happens to excluded.csv, to `pressure`'s pressure.csv, and with `<>` in place of `read` and `<`.
2. **The pictures can put a zone's name on another zone, or leave it out.**
   - Input: `map` with one.csv, and example/plan.json with these zones. They're an L-shaped block around a square reserve, and a corridor with 40 km² on the map and the rest east of it.

         {"name": "Grazing block", "shape": {"polygon": [[305000, 25000], [325000, 25000], [325000, 29000], [309000, 29000], [309000, 45000], [305000, 45000]]}},
         {"name": "Reserve", "shape": {"polygon": [[309000, 29000], [325000, 29000], [325000, 45000], [309000, 45000]]}},
         {"name": "Corridor", "shape": {"polygon": [[330000, 25000], [360000, 25000], [360000, 29000], [330000, 29000]]}}

   - Right answer: each name is on its own zone's part of the map. The outlines all look alike, so the name is all that tells a reader which land is for grazing.
   - What it did: in all-year.svg, `Grazing block` is at (293, 383), which is 4 km inside the reserve's outline, and the block itself has no name on it. `Corridor` is at x = 1013 on a map that's 900 wide, so its outline is drawn with no name.

### What was tried
All of it was on the built program.
- About 21,800 random surveys with given rates, against a separate model in C of the blurs and their rounding. Each was run with AVX-512 and in a build with `--no-avx512`. Every cell of the year's map agreed to the second, and both builds wrote the same bytes. They agreed on `pressure`'s example too, with and without `--fill`.
- 240 rewritings of four.csv, each of many pieces, as files and through pipes: up to 74 columns in any order, a few or many quoted rows, time zones, odd numbers and repeated rows. Each gave four.csv's results, or the right line for a planted mistake.
- About 85 odd plans, odd options and folder names, and `simulate` at the limits of its years, schedules and seeds.
- Fixes replaced or removed while they're read, runs killed part-way, a limit on file size, closed standard streams, and a link, a pipe or a folder in an output's place.
- The pictures' outlines, names and scale bars, from their coordinates, with odd names and very thin maps.
- Time and memory for daily fixes in cells of 10 m, 1.9 million excluded gaps, and a herd for each of 494,000 rows. The slowest took 19 s.

Not tried: a GIS, an SVG viewer, and processors that are ARM or lack AVX2.

### For the owner to decide
These follow the written rules, and are numbered on from the list above. `minutes.csv` is from `simulate example/plan.json --herds 1 --years 1 --every-minutes 1`.

10. **A polygon with its corners out of order is measured with no warning.** A square of 10 km with two corners swapped is taken as two triangles. It has 50 km² and 7.7% of four.csv's time, in place of 100 km² and 10.6%. The picture shows it, but the tables don't. Should a polygon that crosses itself be refused?
11. **A collar that writes 0,0 when it has no position counts as a herd that's off the map.** Only the gaps into and out of the run of zeros are excluded. With herd-1 at 0,0 for each July and August of four.csv, the West grazing block has 1.31 zebra/km² in long-dry. Without those rows it has 1.83. Only the off-map column shows why.
12. **Too large a `fix_error_meters` can take the fitted rate to 0,** which isn't one of README.md's two limits of the fit. Keep all of minutes.csv through July, and its four-hourly fixes after that. With the true error of 20 m, the rate is 27.36 and the core 52 km². With 40 m they're 0.00 and 40 km². If the change of schedule comes after May, 40 m gives 23.72 and 53 km².
13. **A slower collar gives larger ranges.** minutes.csv's core is 48 km². Thinned to every hour, 4 hours and 12 hours, it's 52, 58 and 84. README.md doesn't warn against comparing herds or years whose schedules differ.
14. **The default gap limit drops half of a twice-daily collar's time.** With one.csv's 12-hourly fixes each up to a minute late, 358 of 696 gaps are too long, in place of 29. They're all listed. Should the default leave a little room?
15. **Two zones may have the same name,** and a herd may be called `all herds`. Their rows then differ only by their place in the table.
