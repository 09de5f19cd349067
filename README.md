# Grazing Range Maps

`rangemap` estimates where a conservancy's herds spend their time. It spreads the time between each two position fixes over the land by a Brownian bridge, and reports each season's core range, its wider range, and how they overlap proposed grazing areas and water points. It can also say how many animals of each species a zone already feeds.

    stet build -o tmp/rangemap
    tmp/rangemap simulate example/plan.json --herds 12 --years 5 > tmp/fixes.csv
    tmp/rangemap map example/plan.json tmp/fixes.csv --out tmp/maps

`map` uses every core, unless `--threads N` limits it. It prints tables of herds, seasons and zones, and saves these files. The whole year is mapped too, as the season `all-year`.

| File | What it has |
|-|-|
| SEASON.svg | A picture of the ranges and the zones, each named well inside its own land on the map |
| SEASON.seconds.asc | The seconds in each cell, as an Esri ASCII grid for a GIS |
| SEASON.ranges.asc | A grid with 2 in the core range, 1 in the rest of the wider range, and 0 elsewhere |
| overlap.csv | Each zone's overlap with each season's ranges, in square meters and seconds |
| excluded.csv | Each gap that was too long or too fast |

It exits with 2 for bad input, with 3 if the output couldn't be written, and with 141 if it prints to a closed pipe. Files are replaced one at a time, so a run that didn't finish can leave new files beside old ones. Run it again before you use them.

## Grazing pressure
`map` pools collar time, so a small herd that was tracked for years outweighs a large one that wasn't. `pressure` weighs each herd by its head. It takes `map`'s options, and a plan that gives every herd a `species` and a `head`, like [example/species.json](example/species.json).

    tmp/rangemap simulate example/species.json --herds 4 --years 2 > tmp/four.csv
    tmp/rangemap pressure example/species.json tmp/four.csv --out tmp/pressure

A herd's **use** in a season is its head times the season's length in a 365-day year. That's divided among the cells and the land off the map in proportion to the herd's time there. A species is the sum of its herds, and `all-species` the sum of the species. Each has its own ranges.

If a herd has under `min_tracked_days` of accepted time in a season, over all years, its use in that season is **untracked**, and the herd is named on standard error. That use is put nowhere, so **untracked use makes densities too low.** Look at the `Untracked` column before you rely on one.

A herd that was counted but never collared can be listed with just its `species` and `head`. It's untracked in every season and has no row in the herd table. `map` ignores it.

It prints tables of herds, species and zones. A zone's `Animals/km²` is its animal-days, divided by the season's days and by the area of its cells. Its numbers are all `-` if it has no cell, or if all of the row's use is untracked.

| File | What it has |
|-|-|
| SPECIES.SEASON.use.asc | The animal-seconds in each cell |
| SPECIES.SEASON.ranges.asc, SPECIES.SEASON.svg | The ranges, in the same form as `map`'s |
| pressure.csv | Each zone's overlap with those ranges, in square meters and animal-seconds |
| excluded.csv | The same as `map`'s |

### Filling in untracked use
With `--fill`, untracked animals are taken to go where the rest of their species went. Here one of the two zebra herds has no collar:

    grep -v '^herd-2,' tmp/four.csv | tmp/rangemap pressure example/species.json - --out tmp/filled --fill

A species' untracked use in a season is divided among the cells and the land off the map, in proportion to its tracked use there, and is added to it. An untracked herd's own few fixes play no part. The ranges, tables and files all come from the filled use, and each herd's warning says `is filled in`.

**Filling assumes that the tracked herds are typical.** If the others graze elsewhere, densities are too high where the collars went, and too low where they didn't. The tables and files don't say how much was filled in, so run without `--fill` to see that.

If no herd of a species is tracked in a season, there's nothing to follow. That use stays under `Untracked`, and the warning still says `is untracked in` for that season.

## Input
**Fixes** are a CSV file, or `-` for standard input, with rows in any order. Positions are meters in a flat projection such as UTM, and not degrees. Other columns are ignored.

    herd,time,x,y
    oryx,2024-03-01T06:00:00Z,310250,30480

**The plan** is JSON, like [example/plan.json](example/plan.json). Its lengths are whole meters.

| Setting | Meaning | Default |
|-|-|-|
| `map` | Its `west` and `south` edges, `cell_meters`, and up to 10,000 `columns` and `rows` | |
| `seasons` | Each has a `name` and `months`. Every month is in exactly one | |
| `zones` | Each has a `name` and a `shape`, which is a `polygon` or a `circle` | none |
| `herds` | Each has a `name`, and a `wander_rate`, or a `species` and a `head`, or all three. A species is lower-case letters, digits and dashes, and a head is from 1 to 1,000,000 | none |
| `min_tracked_days` | The accepted time that `pressure` needs of a herd in a season, from 1 to 365 | 7 |
| `max_gap_minutes` | Longer gaps are excluded | 720 |
| `max_speed_kmh` | Gaps that are faster in a straight line are excluded | 15 |
| `fix_error_meters` | The standard deviation of a fix | 20 |
| `core_percent`, `wider_percent` | The share of the time on the map that each range holds | 50, 95 |

Time is counted in whole seconds, so choose cells that are large enough to get many of them. Otherwise the ranges are speckled.

### Rates of wandering
A herd's rate sets how wide its bridges are, and is the last column of the herd table. It's fitted from the herd's own fixes, which has two limits. Take one herd's year of four-hourly fixes on the example plan, with a rate of 45.15 m²/s and a core range of 62 km²:
- **A wild fix that's within the speed limit raises the rate.** Moving one fix by 50 km makes that core about 79 km².
- **Bursts in which the herd hardly moves lower it,** even to 0, if they last five minutes or more. Repeating each fix five minutes later makes the core 29 km².

If a rate looks wrong beside those of similar herds or other years, give it in the plan. In both cases this brings the core back to 61 or 62 km²:

    "herds": [{"name": "herd-1", "wander_rate": 45.15}]

The rate is in m²/s, from 0 to 10000, with at most two decimals. It's used in every season, and other herds are still fitted. A bad rate, a name that's listed twice or a rate for a name that no fix has exactly is refused before anything is written. `simulate` makes no use of the list.

### Polygons
A polygon's corners go in order around it, and the last is joined to the first. A plan is refused if two sides of a polygon cross, which means that they share just one point and it's an end of neither. The message names the zone and two such sides, and nothing is written. Sides may touch or run along each other, and corners may be repeated. Checking 50,000 corners takes under a second.

### Small zones
A zone has the cells whose centers are in it, and a circle also has the cell that holds its own center, if that's on the map. So a small water point is measured as one whole cell.

A zone that has no cell, such as a thin lane or one off the map, shows `-` for its percentages and is named on standard error. The run still exits with 0, and the zone keeps its rows in overlap.csv.

In the tables and the pictures' legends, an area or a percentage that's above zero but would round to it is shown as `<0.01` or `<0.1%`.

### Time off the map
Ranges and zones' percentages count only what's on the map, so a map that misses the herds misleads. If more than a tenth is off it, standard error says so, after any other warnings. `map` has a line for each such season, and `pressure` for each such species and season, leaving out untracked use. `all-year` and `all-species` get none, and the run still exits with 0.

    rangemap: 20.0% of the time in wet is off the map
    rangemap: 25.0% of zebra's use in wet is off the map

Check that the positions are in the map's meters, and that the map is large enough.

## How it works
1. The file is read in pieces on all cores (src/rows.stet, bare_rows.stet), and each fix is kept in about five bytes (packed.stet, bit_fields.stet).
2. Gaps are screened (gaps.stet) and cut at the ends of months (legs.stet). A gap's part in one month is a leg, and legs are read back from the packed fixes when they're needed (routes.stet).
3. Each is sliced into Gaussian blurs along the line between its fixes (bridge.stet). At a fraction `a` of the way through a gap of `T` seconds, the variance is `error² + rate·T·a·(1 − a)`. For any one gap, the seconds in each cell, and those off the map, differ from that formula by no more than a twentieth of the gap, or five minutes if that's more. Each herd's rate comes from the plan, or else is fitted from its own fixes. Running totals are rounded in place of shares, so no second is lost (blur.stet).
4. The blurs are sorted into tiles, a gap's at a time. A thread takes a tile, or a part of a crowded one's gaps, and totals it on a canvas of its own (tiles.stet, canvas.stet). That's vector code, which works on 32 blurs at once (queue.stet, group.stet) and gives exactly what blur.stet describes.
5. The busiest cells make up the ranges (ranges.stet), which are compared with the zones (zones.stet) and drawn with them (picture.stet, labels.stet).
6. `pressure` paints one herd at a time, adds its shares to its species' map, and drops it. `--fill` then fills in that map, before it's added to the sums (pressure.stet, amounts.stet).

| Fixes | Cells | On four cores | Memory |
|-|-|-|-|
| 500,000: 12 herds, hourly for 5 years | 400 by 300, of 100 m | 0.1 s | 16 MB |
| 10 million: 2 herds, each minute for 10 years | The same | 0.7 s | 67 MB |
| 4 million: 50 herds, hourly for 10 years | 800 by 600, of 50 m | 1.4 s | 48 MB |
| 1 million: 50 herds, every four hours for 10 years | The same | 1.2 s | 31 MB |
| 500,000 | 10,000 by 10,000, of 4 m | 21 s | 1.4 GB |

Those times are with AVX-512. With only AVX2, the two loads in cells of 50 m take about three times as long. slow/time.sh runs those two.

`pressure` takes 3.5 s and 67 MB for the third load, with five species. It goes over the whole map for each herd in each season, so 2,000 herds take half a minute. Its memory is up to a map for each season and three more, however many herds and species there are. With four seasons on the largest map, that came to 4.7 GB. `--fill` adds little to the time or the memory. slow/pressure.sh measures it.

## What's proved, and what isn't
The proofs follow each second from a herd's fixes as far as the painting, which is the code that adds blurs to cells. They take up again at the finished map. They leave out reading the input and nearly all of writing the results, and say nothing about a run that stops with a panic.

**Proved:**
- **Tracks.** A herd's track has each fix that it's given once, unchanged and in order of time.
- **Screening.** Over a herd's whole track, every gap that's within both of the plan's limits is accepted. The herd's list of excluded gaps has exactly the others, in order and with the right reasons. Each second from its first fix to its last is accepted once or listed once, so the two times add up to that span.
- **Seasons.** Every month is in one season. Each accepted second is sent to be mapped once, in the season that has its month in UTC, and no other second is.
- **Rates.** A herd that the plan gives a rate has that rate, and each herd's time is sent to be mapped with the rate that it has. No results are written if the plan gives a rate to a herd that has no track.
- **Dividing the work.** Cutting a gap by month and into blurs loses and repeats no time, and nor does dividing the tiles among jobs. A job brings all the time of its gaps to the painting, if they fit in a small tile. Larger gaps, and that every job is run, are only tested.
- **Blurs.** In the plain definition that the painting is tested against (blur.stet), a blur's cells and its time off the map add up to its seconds, and no cell's share is negative.
- **Totals.** The seconds that a season is said to have on and off the map are those of its map. That they add up to the accepted time is checked on every run (see below).
- **Ranges.** A core range lies inside the wider range. Each is made of the busiest cells, and holds at least the plan's share of the time on the map. If the map has any time, it wouldn't hold that share without its quietest cells.
- **Water points.** A circle whose center is in a core range is counted as having some of that range. In `map`'s zone table, that's never shown as `0.00` or `0.0%`. `pressure`'s zone table is only tested.
- **Use.** In a season, the herds' use on the map, off it and untracked adds up to exactly their head times the season's length. Before any filling, a herd's use is all untracked if it has no fix or is under `min_tracked_days`, and otherwise none of it is. Dividing use over a map gives each part its exact share, rounded up or down. That each herd is given its own head, accepted time and map is only tested.
- **Species.** `pressure` writes no results if a herd that has fixes has no species.
- **Filling.** Filling in one map of use keeps its total, lowers no cell's use and puts none in an empty cell. If the map has both tracked and untracked use, nothing is left untracked, and each cell and the land off the map gets its exact share, rounded up or down. Otherwise the map is unchanged. That the right maps are filled in is only tested.
- **Threads.** The limit from `--threads` is set before the fixes are read. That the number of threads never changes a result is only tested.

**Checked on every run:** since the painting isn't proved, each map's cells and the time off its edges have to add up to the accepted time exactly, or the program stops before that map is saved. It's proved that the check is made, and that a season's map is checked against the accepted seconds that passed in its months. The time off the edges is worked out separately, and not as the remainder. The check can't see a second that's in the wrong cell.

`pressure` makes that check of each herd's own map. It also checks that each of its maps, including `all-species` and `all-year`, adds up with its untracked use to its head times its days.

**Only tested:**
- The vector code paints what blur.stet defines, in the right cells, and never overflows a sum.
- A tile has room for the blurs that it's given. A gap that's too large for a small tile reaches every large one that it touches, and its time off the map is counted once.
- Every batch and job is run, and the year's map is the sum of the seasons'. Whole surveys match a plain version that has no blocks, tiles, threads or vectors.
- 1, 2, 3 and 8 threads write the same bytes.
- Each gap's time is within the limit above of the bridge's formula, in each cell and off the map.
- The fit finds a random walk's rate, even from fixes in bursts of under five minutes.
- A herd that the plan gives no rate keeps its own fitted rate. The map is painted with the rate that the table shows.
- Each zone gets the right cells, and areas are counted correctly. A zone with no cell is named, and has no percentages.
- A plan is refused just when two sides of a polygon cross, and the two that are named do.
- In the pictures, a zone that has a cell is named on its own land within the map, and well inside that.
- In `pressure`, each species gets its own herds and no others, each herd's use follows the time that `map` gives it, and its accepted time in a season is counted correctly. `all-species` and `all-year` are sums cell by cell. Animal-days and densities are worked out and rounded correctly.
- With `--fill`, and only then, each species' map for each season is filled in, whatever the other species do, and the sums are made from those. The warnings name the right herds and seasons, in order.
- The right seasons and species are warned of as being off the map, in order and with the right percentages.
- `species`, `head` and `min_tracked_days` make no difference to `map` or `simulate`, and nor does a counted herd with no fix.
- No output replaces an input, whether that's named, or redirected with `<` or `<>`, even after some of it was read.
- Reading the input and giving each row to its herd, writing the tables and files, including the list of excluded gaps, and the simulator.

The scripts in test/ run the built program with the vector instructions of the machine that they're on, and no others.
