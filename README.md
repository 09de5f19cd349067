# Grazing Range Maps

`rangemap` helps a conservancy to plan grazing areas and water points, by estimating which land its wildlife uses most. You give it **fixes**, which are the positions that the herds' collars reported, and a **plan**, which describes your map, your seasons and the zones that you propose.

Nobody knows just where a herd was in the **gap** between two fixes. So the program spreads that time over the land between them, most widely midway, by a method called a Brownian bridge. For each season it then finds the **core range**, which is the busiest land that holds half of the time, and the **wider range**, which holds 95% of it. It reports how much of each lies in each zone. It can also say how many animals of each species a zone already feeds.

## A first map
Run these in the project's folder. They build the program, make up five years of hourly fixes for 12 herds from January 1, 2020, and map them with the plan in [example/plan.json](example/plan.json).

    stet build -o tmp/rangemap
    tmp/rangemap simulate example/plan.json --herds 12 --years 5 > tmp/fixes.csv
    tmp/rangemap map example/plan.json tmp/fixes.csv --out tmp/maps

`map` prints three tables, of which these are some rows. The first says how much of each herd's tracking could be used.

    Herd         Fixes  Gaps too long  Gaps too fast  Excluded s     Accepted s  Rate m²/s
    herd-1      41,833             14             46   2,628,000    155,221,200      28.28
    all herds  498,486            218            446  46,040,400  1,848,060,000          -

A gap is excluded if it's too long, or if it implies an impossible speed. Here 60 of herd-1's gaps were, which cost 2,628,000 seconds, or about 30 days. The rest of its time was accepted, and is mapped. The rate says how much the herd wanders between fixes, and so how widely its time is spread. It's fitted from the herd's own fixes, unless the plan gives it.

The second table has each season's ranges. A season pools all the herds and all the years, and the whole year is mapped too, as `all-year`.

    Season            On map s  Off map s        Total s  50% core km²  95% range km²
    long-dry       616,496,244    655,356    617,151,600         58.99         315.30
    all-year     1,845,244,236  2,815,764  1,848,060,000        140.38         543.49

In the long dry season, the herds spent half of their time on 59 km². The year's total, on the map and off it, is exactly the accepted time in the first table.

The third table compares the zones with those ranges.

    Zone                Season       Zone km²  Core km²  Of core  Range km²  Of range  Of time
    West grazing block  long-dry       171.55     19.51    33.1%      94.21     29.9%    30.5%
    East grazing block  long-dry        99.00      0.00     0.0%       0.84      0.3%     0.1%

The west block has 19.51 km² of that season's core range, which is 33.1% of it, and the herds spent 30.5% of their time on the map there. The east block has none of the core, so grazing it in that season would compete far less with these herds. A `-` means that there was nothing to measure. A number that's above zero but would round to it is shown as `<0.01` or `<0.1%`, here and in the pictures' legends.

To see the ranges, open tmp/maps/long-dry.svg in a browser. `map` saves these files:

| File | What it has |
|-|-|
| SEASON.svg | A picture of the ranges and the zones, each named well inside its own land on the map |
| SEASON.seconds.asc | The seconds in each cell, as an Esri ASCII grid for a GIS |
| SEASON.ranges.asc | A grid with 2 in the core range, 1 in the rest of the wider range, and 0 elsewhere |
| overlap.csv | Each zone's overlap with each season's ranges, in square meters and seconds |
| excluded.csv | Each gap that was too long or too fast |

It uses every core, unless `--threads N` limits it. Warnings go to standard error, and the run still exits with 0. It exits with 2 for bad input, which is refused before anything is written, with 3 if the output couldn't be written, and with 141 if it prints to a closed pipe.

## Your own fixes and plan
The fixes are a CSV file, or `-` for standard input. Rows may be in any order, and other columns are ignored. Positions are meters in a flat projection such as UTM, and not degrees. One unreadable row refuses the whole file, and the message gives its line.

    herd,time,x,y
    oryx,2024-03-01T06:00:00Z,310250,30480

The plan is a JSON file, and the easiest way to write one is to copy the example. Its lengths are whole meters, and its months are in UTC.

| Setting | Meaning | Default |
|-|-|-|
| `map` | Its `west` and `south` edges, `cell_meters`, and up to 10,000 `columns` and `rows` | |
| `seasons` | Each has a `name` and `months`. Every month is in exactly one | |
| `zones` | Each has a `name` and a `shape`, which is a `polygon` or a `circle` | none |
| `herds` | Each has a `name`, and a `wander_rate`, or a `species` and a `head`, or all three. A species is lower-case letters, digits and dashes, and a head is from 1 to 1,000,000 | none |
| `min_tracked_days` | The accepted time that `pressure` needs of a herd in a season, from 1 to 365 | 7 |
| `max_gap_minutes` | Longer gaps are excluded | 720 |
| `max_speed_kmh` | Gaps that are faster in a straight line are excluded | 15 |
| `fix_error_meters` | The standard deviation of a fix | 20 |
| `core_percent`, `wider_percent` | The share of the time on the map that each range holds | 50, 95 |

A polygon's corners go in order around it, and the last is joined to the first. Sides may touch or run along each other, and corners may be repeated. The plan is refused if two sides cross, which means that they share just one point and it's an end of neither. The message names the zone and two such sides. Checking 50,000 corners takes under a second.

If a herd's fitted rate looks wrong beside those of similar herds or other years, give it in the plan:

    "herds": [{"name": "herd-1", "wander_rate": 45.15}]

The rate is in m²/s, from 0 to 10000, with at most two decimals. It's used in every season, and other herds are still fitted. A bad rate is refused, and so is a name that's listed twice, or a rate for a name that no fix has.

## How many animals a zone feeds
`map` counts collar time, and `pressure` counts animals. It takes `map`'s options, and a plan that gives every herd a `species` and a `head`, which is its number of animals, as [example/species.json](example/species.json) does.

    tmp/rangemap simulate example/species.json --herds 4 --years 2 > tmp/four.csv
    tmp/rangemap pressure example/species.json tmp/four.csv --out tmp/pressure

It prints the table of herds, and then these two:

    Species      Season       Animal-days on map  Off map  Untracked  50% core km²  95% range km²
    zebra        long-dry               140300.0      0.0        0.0         41.08         205.10

    Zone                Species      Season       Animal-days  Animals/km²  Of core  Of range  Of use
    West grazing block  zebra        long-dry         43622.4         2.08    31.1%     28.3%   31.1%

A herd's **use** in a season is its head times the season's length in a 365-day year. That's divided among the cells and the land off the map, in proportion to the herd's time there. A species is the sum of its herds, and `all-species` the sum of the species. Each has its own ranges.

Here 1,150 zebra for 122 days make 140,300 animal-days, of which the west block has 31.1%. Dividing its animal-days by the season's days and by the area of its cells gives an average of 2.08 zebra on each km². A zone's numbers are all `-` if it has no cell, or if none of the row's use was tracked.

| File | What it has |
|-|-|
| SPECIES.SEASON.use.asc | The animal-seconds in each cell |
| SPECIES.SEASON.ranges.asc, SPECIES.SEASON.svg | The ranges, in the same form as `map`'s |
| pressure.csv | Each zone's overlap with those ranges, in square meters and animal-seconds |
| excluded.csv | The same as `map`'s |

If a herd has under `min_tracked_days` of accepted time in a season, on the map or off it and over all years, its use in that season is **untracked**. That use is put nowhere, and a warning names the herd. A herd that was counted but never collared can be listed with just its `species` and `head`. It's untracked in every season and has no row in the herd table, and `map` ignores it.

With `--fill`, untracked animals are taken to go where the rest of their species went. Here one of the two zebra herds has no collar:

    grep -v '^herd-2,' tmp/four.csv | tmp/rangemap pressure example/species.json - --out tmp/filled --fill

A species' untracked use in a season is divided among the cells and the land off the map, in proportion to its tracked use there, and is added to it. An untracked herd's own few fixes play no part. The ranges, tables and files all come from the filled use, and each herd's warning says `is filled in`. If no herd of a species is tracked in a season, there's nothing to follow, so that use stays untracked and the warning still says so.

## What can mislead you or cost time
Most of these give no warning. Figures for "one herd" are from `simulate example/plan.json --herds 1 --years 1 --every-minutes 240`, which has a rate of 45.15 m²/s and a core range of 62 km² for the year. Those for zebra are from the example above, in the long dry season.

### The collars
- **A collar that has fallen off counts as a herd that stands still.** If the one herd's collar lies in one place from October 1, its core shrinks to 22 km², so remove such fixes first.
- **A collar that writes 0,0 when it has no position counts as a herd that's off the map,** since only the gaps into and out of the zeros are excluded. With herd-1 there every July and August, the west block has 1.31 zebra/km², and without those rows it has 1.83.
- **A slower collar gives larger ranges,** so don't compare herds or years whose schedules differ. A simulated year with a fix each minute has a core of 48 km², which becomes 52, 58 and 84 km² when it's thinned to every 1, 4 and 12 hours.
- **The default gap limit can drop half of a twice-daily collar's time,** so raise `max_gap_minutes` a little above its schedule. If the one herd's 12-hourly fixes are each up to a minute late, about 360 of 696 gaps are listed as too long, in place of 29.
- **`map` gives more weight to a herd that was tracked for longer,** however small it is. Use `pressure` to weigh herds by their head.

### The fitted rate
Each of these can be mended by giving the rate in the plan. In the first two, that brings the core back to 61 or 62 km².
- **A wild fix that's within the speed limit raises the rate.** Moving one of the one herd's fixes by 50 km makes its core about 79 km².
- **Bursts in which the herd hardly moves lower it,** even to 0, if they last five minutes or more. Repeating each fix five minutes later makes the core 29 km².
- **Too large a `fix_error_meters` can take it to 0,** if most of the time is in fixes that are close together. For a year with a fix each minute through July and every four hours after that, 40 m in place of the true 20 takes the rate from 27.36 to 0, and the core from 52 km² to 40.

### The map and the zones
- **Ranges and percentages count only what's on the map,** so check that the positions are in the map's meters and that it's large enough. There's a warning only for a season, or in `pressure` a species and season, with more than a tenth off the map, such as `20.0% of the time in wet is off the map`.
- **Very small cells make the ranges speckled, and shrink the wider one,** because time is counted in whole seconds. The one herd's is 316 km² in cells of 100 m, and 219 km² in cells of 4 m.
- **Zones are measured in whole cells, and only where they're on the map.** A zone has the cells whose centers are in it, and a circle also has the cell that holds its own center, so a small water point counts as one whole cell.
- **A thin lane, or a zone that's off the map, may have no cell.** It gets a warning and `-` for its percentages, but keeps its rows of zeros in the saved table.

### Counting animals
- **Untracked use makes densities too low.** The herds are named in warnings, but look at the `Untracked` column before you rely on a density.
- **`--fill` assumes that the tracked herds are typical, even if that's a few days of one collar.** With no fixes of herd-1 and only July 1 to 9, 2020 of herd-2, the west block goes from 2.08 zebra/km² to 0.00.
- **The tables and files don't say how much was filled in.** Only the warnings say that anything was, so run without `--fill` to see how much.

### The files
- **A cell of use can be too large for 32 bits,** and a GIS may read a grid of whole numbers that way. With cells of 1 km and 8,000 head in herd-1, a cell of zebra.all-year.use.asc has about 3.6 billion.
- **A run that didn't finish can leave new files beside old ones,** since they're replaced one at a time. Run it again before you use them.

### Time and memory
- **`pressure` takes minutes for many herds on a fine map,** because it goes over the whole map for each herd in each season. `--fill` adds little to that.
- **`pressure` keeps up to a map for each season in memory, and three more,** however many herds and species there are. On the largest map, each takes 0.8 GB.
- **A processor with only AVX2 is slower.** The two loads of 50 herds in cells of 50 m below take `map` two to three times as long.

These times are for four cores with AVX-512, with the example's four seasons and five species.

| Fixes | Cells | `map` | `pressure` |
|-|-|-|-|
| 12 herds, hourly for 5 years | 400 by 300, of 100 m | 0.15 s, 15 MB | |
| 2 herds, each minute for 10 years | The same | 0.9 s, 66 MB | |
| 50 herds, hourly for 10 years | 800 by 600, of 50 m | 1.7 s, 46 MB | 3 s, 65 MB |
| 50 herds, every four hours for 10 years | The same | 1.6 s, 30 MB | |
| 2,000 herds, every four hours for a year | The same | | 40 s, 70 MB |
| 500 herds, hourly for a year | 2,000 by 1,500, of 20 m | 5 s, 94 MB | 1 minute, 200 MB |
| 50 herds, hourly for a year | 10,000 by 10,000, of 4 m | 27 s, 1.6 GB | 4½ minutes, 5.3 GB |

## How it works
1. The file is read in pieces on all cores (src/rows.stet, bare_rows.stet), and each fix is kept in about five bytes (packed.stet, bit_fields.stet).
2. Gaps are screened (gaps.stet) and cut at the ends of months (legs.stet). A gap's part in one month is a leg, and legs are read back from the packed fixes when they're needed (routes.stet).
3. Each leg is sliced into Gaussian blurs along the line between its fixes (bridge.stet). At a fraction `a` of the way through a gap of `T` seconds, the variance is `error² + rate·T·a·(1 − a)`. Unlike in Horne's formula, a fix's error doesn't shrink midway, so a bridge is always widest there. For any one gap, the seconds in each cell, and those off the map, differ from that formula by no more than a twentieth of the gap, or five minutes if that's more. Running totals are rounded in place of shares, so no second is lost (blur.stet).
4. The blurs are sorted into tiles, a gap's at a time. A thread takes a tile, or a part of a crowded one's gaps, and totals it on a canvas of its own (tiles.stet, canvas.stet). That's vector code, which works on 32 blurs at once (queue.stet, group.stet) and gives exactly what blur.stet describes.
5. The busiest cells make up the ranges (ranges.stet), which are compared with the zones (zones.stet) and drawn with them (picture.stet, labels.stet).
6. `pressure` paints one herd at a time, adds its shares to its species' map, and drops it. `--fill` then fills in that map, before it's added to the sums (pressure.stet, amounts.stet).
7. results.stet names each command's files, and gathers its tables (report.stet) and warnings (warnings.stet). main.stet reads the command line, and is the only module that reads or saves a file.

Each module's tests are beside it. Those in src/end_to_end/ run whole commands, with a file for each topic, and those of reading and saving files are in src/main.tests. `stet prove --thorough` checks the proofs, and `stet test --thorough --scripts` runs the tests and the scripts in test/. The scripts in slow/ try the largest inputs, and time them. Start one in an empty folder, with the built program's path in `PROGRAM`. [NOTES.md](NOTES.md) has the rules that must always hold, and the finer ones that aren't given here.

## What's proved, and what isn't
A proved rule holds for every input, and a tested one has only been tried on many. In short, it's proved which time is sent to be mapped, and how the ranges are chosen from a map. That a map has all of that time is checked on every run. Which cell each second lands in is only tested.

The proofs follow each second from a herd's fixes as far as the painting, which is the code that adds blurs to cells. They take up again at the finished map. They leave out reading the input and nearly all of writing the results, and say nothing about a run that stops with a panic.

**Proved:**
- **Tracks.** A herd's track has each fix that it's given once, unchanged and in order of time.
- **Screening.** Over a herd's whole track, every gap that's within both of the plan's limits is accepted. The herd's list of excluded gaps has exactly the others, in order and with the right reasons. Each second from its first fix to its last is accepted once or listed once, so the two times add up to that span.
- **Seasons.** Every month is in one season. Each accepted second is sent to be mapped once, in the season that has its month in UTC, and no other second is.
- **Rates.** A herd that the plan gives a rate has that rate, and each herd's time is sent to be mapped with the rate that it has. No results are written if the plan gives a rate to a herd that has no track.
- **Dividing the work.** Cutting a gap by month and into blurs loses and repeats no time, and nor does dividing the tiles among jobs. A job brings all the time of its gaps to the painting, if they fit in a small tile. Larger gaps, and that every job is run, are only tested.
- **Blurs.** In the plain definition that the painting is tested against (blur.stet), a blur's cells and its time off the map add up to its seconds, and no cell's share is negative.
- **Totals.** The seconds that a season is said to have on and off the map are those of its map. That they add up to the accepted time is checked on every run (see below).
- **Ranges.** A core range lies inside the wider range. Each is made of the busiest cells, and holds at least the plan's share of the time on the map. If the map has any time, it wouldn't hold that share without its quietest cells.
- **Water points.** A circle whose center is in a core range is counted as having some of that range. In `map`'s zone table, that's never shown as `0.00` or `0.0%`. `pressure`'s zone table is only tested.
- **Use.** In a season, the herds' use on the map, off it and untracked adds up to exactly their head times the season's length. Before any filling, a herd's use is all untracked if it has no fix or is under `min_tracked_days`, and otherwise none of it is. Dividing use over a map gives each part its exact share, rounded up or down. That each herd is given its own head, accepted time and map is only tested.
- **Species.** `pressure` writes no results if a herd that has fixes has no species.
- **Filling.** Filling in one map of use keeps its total, lowers no cell's use and puts none in an empty cell. If the map has both tracked and untracked use, nothing is left untracked, and each cell and the land off the map gets its exact share, rounded up or down. Otherwise the map is unchanged. That the right maps are filled in is only tested.
- **Threads.** The limit from `--threads` is set before the fixes are read. That the number of threads never changes a result is only tested.

**Checked on every run:** since the painting isn't proved, each map's cells and the time off its edges have to add up to the accepted time exactly, or the program stops before that map is saved. It's proved that the check is made, and that a season's map is checked against the accepted seconds that passed in its months. The time off the edges is worked out separately, and not as the remainder. The check can't see a second that's in the wrong cell.

`pressure` makes that check of each herd's own map. It also checks that each of its maps, including `all-species` and `all-year`, adds up with its untracked use to its head times its days.

**Only tested:**
- The vector code paints what blur.stet defines, in the right cells, and never overflows a sum.
- A tile has room for the blurs that it's given. A gap that's too large for a small tile reaches every large one that it touches, and its time off the map is counted once.
- Every batch and job is run, and the year's map is the sum of the seasons'. Whole surveys match a plain version that has no blocks, tiles, threads or vectors.
- 1, 2, 3 and 8 threads write the same bytes.
- Each gap's time is within the limit above of the bridge's formula, in each cell and off the map.
- The fit finds a random walk's rate, even from fixes in bursts of under five minutes.
- A herd that the plan gives no rate keeps its own fitted rate. The map is painted with the rate that the table shows.
- Each zone gets the right cells, and areas are counted correctly. A zone with no cell is named, and has no percentages.
- A plan is refused just when two sides of a polygon cross, and the two that are named do.
- In the pictures, a zone that has a cell is named on its own land within the map, and well inside that.
- In `pressure`, each species gets its own herds and no others, each herd's use follows the time that `map` gives it, and its accepted time in a season is counted correctly. `all-species` and `all-year` are sums cell by cell. Animal-days and densities are worked out and rounded correctly.
- With `--fill`, and only then, each species' map for each season is filled in, whatever the other species do, and the sums are made from those. The warnings name the right herds and seasons, in order.
- The right seasons and species are warned of as being off the map, in order and with the right percentages.
- `species`, `head` and `min_tracked_days` make no difference to `map` or `simulate`, and nor does a counted herd with no fix.
- No output replaces an input, whether that's named, or redirected with `<` or `<>`, even after some of it was read. That a file was compared with the inputs is also checked as it's saved.
- The input is read correctly, and each row is given to its herd. The tables and files are written correctly, including the list of excluded gaps. The simulator makes usable fixes.

The scripts in test/ run the built program with the vector instructions of the machine that they're on, and no others.
