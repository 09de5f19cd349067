# Grazing Range Maps

`rangemap` estimates where a conservancy's herds spend their time. It spreads the time between each two position fixes over the land by a Brownian bridge, and reports each season's core range, its wider range, and how they overlap proposed grazing areas and water points.

    stet build -o tmp/rangemap
    tmp/rangemap simulate example/plan.json --herds 12 --years 5 > tmp/fixes.csv
    tmp/rangemap map example/plan.json tmp/fixes.csv --out tmp/maps

`map` uses every core, unless `--threads N` limits it. It prints tables of herds, seasons and zones, and saves these files. The whole year is mapped too, as the season `all-year`.

| File | What it has |
|-|-|
| SEASON.svg | A picture of the ranges and the zones |
| SEASON.seconds.asc | The seconds in each cell, as an Esri ASCII grid for a GIS |
| SEASON.ranges.asc | A grid with 2 in the core range, 1 in the rest of the wider range, and 0 elsewhere |
| overlap.csv | Each zone's overlap with each season's ranges, in square meters and seconds |
| excluded.csv | Each gap that was too long or too fast |

It exits with 2 for bad input, and with 3 if the output couldn't be written.

## Input
**Fixes** are a CSV file, or `-` for standard input, with rows in any order. Positions are meters in a flat projection such as UTM, and not degrees. Other columns are ignored.

    herd,time,x,y
    oryx,2024-03-01T06:00:00Z,310250,30480

**The plan** is JSON, like [example/plan.json](example/plan.json). Its lengths are whole meters.

| Setting | Meaning | Default |
|-|-|-|
| `map` | Its `west` and `south` edges, `cell_meters`, and up to 10,000 `columns` and `rows` | |
| `seasons` | Each has a `name` and `months`. Every month is in exactly one | |
| `zones` | Each has a `name` and a `shape`, which is a `polygon` or a `circle` | none |
| `max_gap_minutes` | Longer gaps are excluded | 720 |
| `max_speed_kmh` | Gaps that are faster in a straight line are excluded | 15 |
| `fix_error_meters` | The standard deviation of a fix | 20 |
| `core_percent`, `wider_percent` | The share of the time on the map that each range holds | 50, 95 |

Time is counted in whole seconds, so choose cells that are large enough to get many of them. Otherwise the ranges are speckled.

## How it works
1. The file is read in pieces on all cores (src/rows.stet, bare_rows.stet), and each fix is kept in about five bytes (packed.stet).
2. Gaps are screened (gaps.stet) and cut at the ends of months (legs.stet).
3. Each is sliced into Gaussian blurs along the line between its fixes (bridge.stet). At a fraction `a` of the way through a gap of `T` seconds, the variance is `error² + rate·T·a·(1 − a)`. Each herd's rate is fitted from its own fixes. Running totals are rounded in place of shares, so no second is lost (blur.stet).
4. The blurs are sorted into tiles, a gap's at a time. A thread takes a tile, or a part of a crowded one's gaps, and totals it on a canvas of its own (tiles.stet, canvas.stet). That's vector code, which works on 32 blurs at once (queue.stet, group.stet) and gives exactly what blur.stet describes.
5. The busiest cells make up the ranges (ranges.stet), which are compared with the zones (zones.stet).

| Fixes | Cells | On four cores | Memory |
|-|-|-|-|
| 500,000: 12 herds, hourly for 5 years | 400 by 300, of 100 m | 0.1 s | 16 MB |
| 10 million: 2 herds, each minute for 10 years | The same | 0.7 s | 67 MB |
| 4 million: 50 herds, hourly for 10 years | 800 by 600, of 50 m | 1.4 s | 48 MB |
| 1 million: 50 herds, every four hours for 10 years | The same | 1.2 s | 31 MB |
| 500,000 | 10,000 by 10,000, of 4 m | 21 s | 1.4 GB |

Those times are with AVX-512. With only AVX2, the two loads in cells of 50 m take about three times as long. slow/time.sh runs those two.

## What's proved, and what isn't
**Proved:**
- A core range lies inside the wider range.
- The cells at or above each range's cutoff hold at least its share of the time on the map. If the map has any time, a cutoff one second higher wouldn't.
- Screening accepts every gap that's within both limits, and excludes every other. It's given a track in blocks of up to 256 gaps, and each block's accepted and excluded time add up to the time from its first fix to its last.
- Cutting the accepted time at the ends of months neither loses nor adds a second. Nor does choosing the number and lengths of a piece's slices.

**Checked on every run:** before a map is saved, its cells and the time off its edges have to add up to the accepted time exactly, or the program stops. The time off the edges is worked out separately, and not as the remainder.

**Only tested:**
- Packed fixes come back unchanged, and each gap is in exactly one block.
- The vector code that makes and paints the blurs, and the tiles, match a plain version with no threads or vectors, and 1, 2, 3 and 8 threads write the same bytes.
- The blurs follow the bridge's formula, and the fit finds a random walk's rate.
- Each second goes to the right season, each zone gets the right cells, and areas are counted correctly.
- Reading the input, writing the tables and files, including the list of excluded gaps, and the simulator.
