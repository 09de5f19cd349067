# Grazing Range Maps

`rangemap` estimates where a conservancy's herds spend their time. It spreads the time between each two position fixes over the land by a Brownian bridge, and reports each season's core range, its wider range, and how they overlap proposed grazing areas and water points.

    stet build -o tmp/rangemap
    tmp/rangemap simulate example/plan.json --herds 12 --years 5 > tmp/fixes.csv
    tmp/rangemap map example/plan.json tmp/fixes.csv --out tmp/maps

`map` uses every core, unless `--threads N` limits it. It prints tables of herds, seasons and zones, and saves these files. The whole year is mapped too, as the season `all-year`.

| File | What it has |
|-|-|
| SEASON.svg | A picture of the ranges and the zones |
| SEASON.seconds.asc | The seconds in each cell, as an Esri ASCII grid for a GIS |
| SEASON.ranges.asc | A grid with 2 in the core range, 1 in the rest of the wider range, and 0 elsewhere |
| overlap.csv | Each zone's overlap with each season's ranges, in square meters and seconds |
| excluded.csv | Each gap that was too long or too fast |

It exits with 2 for bad input, and with 3 if the output couldn't be written.

## Input
**Fixes** are a CSV file, or `-` for standard input, with rows in any order. Positions are meters in a flat projection such as UTM, and not degrees. Other columns are ignored.

    herd,time,x,y
    oryx,2024-03-01T06:00:00Z,310250,30480

**The plan** is JSON, like [example/plan.json](example/plan.json). Its lengths are whole meters.

| Setting | Meaning | Default |
|-|-|-|
| `map` | Its `west` and `south` edges, `cell_meters`, and up to 10,000 `columns` and `rows` | |
| `seasons` | Each has a `name` and `months`. Every month is in exactly one | |
| `zones` | Each has a `name` and a `shape`, which is a `polygon` or a `circle` | none |
| `max_gap_minutes` | Longer gaps are excluded | 720 |
| `max_speed_kmh` | Gaps that are faster in a straight line are excluded | 15 |
| `fix_error_meters` | The standard deviation of a fix | 20 |
| `core_percent`, `wider_percent` | The share of the time on the map that each range holds | 50, 95 |

Time is counted in whole seconds, so choose cells that are large enough to get many of them. Otherwise the ranges are speckled.

## How it works
1. Gaps are screened (src/gaps.stet) and cut at the ends of months (legs.stet).
2. Each is sliced into Gaussian blurs along the line between its fixes (bridge.stet). At a fraction `a` of the way through a gap of `T` seconds, the variance is `error² + rate·T·a·(1 − a)`. Each herd's rate is fitted from its own fixes.
3. The blurs are sorted into tiles of 64 by 64 cells, and each tile is totaled by one thread, in vector code (tiles.stet). Running totals are rounded in place of shares, so no second is lost (blur.stet).
4. The busiest cells make up the ranges (ranges.stet), which are compared with the zones (zones.stet).

| Fixes | Cells | On four cores | Memory |
|-|-|-|-|
| 500,000: 12 herds, hourly for 5 years | 400 by 300, of 100 m | 0.5 s | 70 MB |
| 4 million: 50 herds, hourly for 10 years | The same | 4 s | 400 MB |
| 10 million: 2 herds, each minute for 10 years | The same | 2.5 s | 1.2 GB |
| 500,000 | 10,000 by 10,000, of 4 m | 50 s | 2 GB |

## What's proved, and what isn't
**Proved:**
- A core range lies inside the wider range.
- The cells at or above each range's cutoff hold at least its share of the time on the map. If the map has any time, a cutoff one second higher wouldn't.
- Screening accepts every gap that's within both limits, and excludes every other. The accepted and excluded time add up to the time from a herd's first fix to its last.
- Cutting gaps at the ends of months, and slicing a piece into blurs, neither lose nor add a second.

**Checked on every run:** before a map is saved, its cells and the time off its edges have to add up to the accepted time exactly, or the program stops. The time off the edges is worked out separately, and not as the remainder.

**Only tested:**
- The tiles match a plain version with no threads or vectors, and 1, 2, 3 and 8 threads write the same bytes.
- The blurs follow the bridge's formula, and the fit finds a random walk's rate.
- Each second goes to the right season, each zone gets the right cells, and areas are counted correctly.
- Reading the input, writing the tables and files, including the list of excluded gaps, and the simulator.
