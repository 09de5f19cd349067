import random { Rng }
import sim
import tasks
import ./blur { Blur }
import ./gaps { Fix }
import ./legs { Leg }
import ./plain
import ./plan { ListedHerd, SquareMetersPerSecond }
import ./walks { fix }

const reserve = Plan {
  map: Grid { west: 0, south: 0, cell_meters: 100, columns: 10, rows: 10 },
  seasons: [
    Season { name: "wet", months: [1, 2, 3, 4, 5, 6] },
    Season { name: "dry", months: [7, 8, 9, 10, 11, 12] },
  ],
  max_gap_minutes: 60,
  max_speed_kmh: 3.6,
}

fn maps_of(fixes_by_herd: [List<Fix>], plan: Plan = reserve) -> List<RangeMap> {
  tracks =
    List.filled_by(fixes_by_herd.size, at => Track("herd-{at}", packed.pack(fixes_by_herd[at])))
  var maps = List<RangeMap>()
  each_map(plan, screen_herds(tracks, plan), map => maps.push(map))
  maps
}

// Time 0 is the new year, when the dry season gives way to the wet one.
type AroundNewYear = Int where -9000 <= it <= 9000
type AroundMap = Int where -300 <= it <= 1300
type Sighting = (AroundNewYear, AroundMap, AroundMap)

test "each season's map has exactly that season's accepted time" (herds: [[Sighting; 8]; 2]) {
  tracks = herds.map(sightings => sightings.sorted().map(((time, x, y)) => fix(time, x, y)))
  var wet = 0, dry = 0
  for fixes in tracks {
    for at in 1..fixes.size {
      (from, to) = (fixes[at - 1], fixes[at])
      meters = F64((to.place.x - from.place.x).pow(2) + (to.place.y - from.place.y).pow(2)).sqrt()
      if meters <= F64(to.time - from.time) <= 3600.0 {
        wet += max(to.time, 0) - max(from.time, 0)
        dry += min(to.time, 0) - min(from.time, 0)
      }
    }
  }

  expect maps_of(tracks).map(map => map.amounts.cells.sum() + map.amounts.off_map)
    == [wet, dry, wet + dry]
}

test "a walk into a new season leaves each half on its own season's map" {
  maps = maps_of([
    [fix(-1000, 50, 550), fix(0, 500, 550), fix(1000, 950, 550)].map(late => Fix {
      ..late,
      time: late.time + 400,
    }),
  ])

  // The season changes at x = 320, and a blur reaches 80 m.
  for at in 0..100 {
    if at % 10 < 2 { expect maps[0].amounts.cells[at] == 0 }
    if at % 10 > 3 { expect maps[1].amounts.cells[at] == 0 }
    expect maps[2].amounts.cells[at] == maps[0].amounts.cells[at] + maps[1].amounts.cells[at]
  }

  expect maps.map(map => map.amounts.total()) == [1400, 600, 2000]
}

test "excluded gaps leave no trace on any map" {
  trusted: List<Fix> = [fix(0, 200, 200), fix(900, 400, 300), fix(1800, 300, 500)]
  expect maps_of([[fix(-3601, 900, 900)] + trusted + [fix(1810, 900, 100)]]) == maps_of([trusted])
}

test "a month that takes several blocks and jobs loses no leg" {
  count = 64 * packed.max_fixes + each(-1, 0, 1)
  maps = maps_of([List.filled_by(count + 1, second => fix(second, 550, 550))])
  expect maps[0].summary.whole.amount == count
}

test "the maps that are made are those that were listed" {
  expect maps_of([]).map(map => map.summary.season) == list_maps(reserve)
}

test "a season with no time has no ranges" {
  expect maps_of([[fix(0, 1, 1)]]).all(map => map.summary.whole.wider_cells == 0)
}

test "no map is made whose total is a second out" {
  sim.allow_panics(1)
  amounts = Amounts { cells: List.filled(100, 3), off_map: 7 }
  expect RangeMap("wet", amounts, 307, reserve).amounts == amounts
  accepted = each(306, 308, 300)
  expect tasks.isolated(
    () => RangeMap("wet", amounts, accepted, reserve).summary.off_map
  ) fails tasks.StopReport { .. }
}

// Works from a herd's fixes, with no blocks, stretches or tiles. Returns its blurs before and after
// the new year.
fn plain_blurs(fixes: [Fix], given: SquareMetersPerSecond?) -> (List<Blur>, List<Blur>) {
  accepted = List
    .filled_by(fixes.size - 1, at => Gap { from: fixes[at], to: fixes[at + 1] })
    .filter(gap => gap.meters() <= F64(gap.seconds()) <= 3600.0)
  var fit = Fit(12.0), before = List<Blur>(), after = List<Blur>()
  fit.add(accepted)
  var motion = fit.motion()
  if given is some(rate) {
    motion.variance_rate = "{rate}".to_float() else panic("it's a number")
  }

  for gap in accepted {
    (start, end) = (gap.from.time, gap.to.time)
    if start < 0 {
      motion.spread(Leg { gap, start, end: min(end, 0) }, reserve.map, edit before)
    }

    if end > 0 {
      motion.spread(Leg { gap, start: max(start, 0), end }, reserve.map, edit after)
    }
  }

  (before, after)
}

// Wanders over the map and off it around the new year, with a few long silences and wild fixes.
fn any_walk(count: Int, stride: Int, edit rng: Rng) -> List<Fix> {
  var time = -rng.below(400 * count), x = rng.below(1000), y = rng.below(1000)
  List.filled_by(count, _ => {
    time += if rng.below(30) == 0 { 3600 + rng.below(2) } else { 1 + rng.below(600) }
    x = (x + rng.between(-stride, stride)).clamp(-300, 1300)
    y = (y + rng.between(-stride, stride)).clamp(-300, 1300)
    fix(time, if rng.below(30) == 0 { 9000 } else { x }, y)
  })
}

// A map's total can't show a second that's in the wrong cell, or a herd that's given another's
// rate.
fn check_against_plain(seed: u32, rates: [SquareMetersPerSecond?; 2]) {
  var rng = random.new(seed)
  herds = [any_walk(packed.max_fixes + rng.below(40), 40, edit rng), any_walk(30, 250, edit rng)]
  blurs = List.filled_by(2, at => plain_blurs(herds[at], rates[at]))
  (dry, wet) = (blurs.flat_map(both => both.0), blurs.flat_map(both => both.1))
  expected = [wet, dry].map(season => Amounts {
    cells: plain.cells(reserve.map, season),
    off_map: season.sum(one => one.seconds_off(reserve.map)),
  })

  var listed = List<ListedHerd>()
  for at, rate in reverse rates {
    if rate is some(wander_rate) { listed.push(ListedHerd { name: "herd-{at}", wander_rate }) }
  }

  maps = maps_of(herds, Plan { ..reserve, herds: listed, fix_error_meters: 12 })
  expect maps[0].amounts == expected[0] and maps[1].amounts == expected[1]
  expect maps[2].amounts.cells
    == List.filled_by(100, at => expected[0].cells[at] + expected[1].cells[at])
}

test "each season's cells are what a plain version makes of the same fixes" (seed: u32) {
  check_against_plain(seed, [none, none])
}

test "a rate in the plan replaces that herd's alone, in every season" {
  check_against_plain(1, [each(none, 0, 45.15), each(none, 0, 0.01, 10_000)])
}

test "a second fix a few seconds after each doesn't shrink the ranges" {
  var rng = random.new(1)
  fixes = List.filled_by(300, n => fix(3000 * n, rng.between(400, 600), rng.between(400, 600)))
  pairs = fixes.flat_map(first => List.filled_by(2, n => Fix { ..first, time: first.time + 5 * n }))
  plan = Plan { ..reserve, map: Grid { ..reserve.map, cell_meters: 25, columns: 40, rows: 40 } }
  cells = [fixes, pairs].map(track => maps_of([track], plan)[0].summary.whole.wider_cells)
  expect 0.97 < F64(cells[1]) / F64(cells[0]) < 1.03
}

fn check_against_formula(gap: Gap, grid: Grid, fix_error: Int, rate: SquareMetersPerSecond) {
  plan = Plan {
    ..reserve,
    map: grid,
    herds: [ListedHerd { name: "herd-0", wander_rate: rate }],
    fix_error_meters: fix_error,
    max_gap_minutes: 50_000_000,
    max_speed_kmh: 1_000_000,
  }

  year = maps_of([[gap.from, gap.to]], plan)[2].amounts
  expected = plain.seconds_by_formula(gap, grid, fix_error, F64(rate.units) / 100.0)
  limit = max(F64(gap.seconds()) / 20.0, 300.0)
  expect year.total() == gap.seconds()
  expect (F64(year.off_map) - (F64(gap.seconds()) - expected.sum())).abs() <= limit
  for at, seconds in year.cells { expect (F64(seconds) - expected[at]).abs() <= limit }
}

// Each order of magnitude is as likely as the next.
fn any_size(low: F64, high: F64, edit rng: Rng) -> Int {
  (low * (high / low).pow(rng.float())).to_int_clamped()
}

// Time is only misplaced across an edge, so the cells are about the bridge's size or larger, and
// one has a corner close to it. About half of the gaps are cut by the new year.
test "a gap's time in each cell and off the map is within the limit of the formula" (seed: u32) {
  var rng = random.new(seed)
  for _ in 0..8 {
    (seconds, fix_error) = (any_size(200.0, 4e6, edit rng), any_size(1.0, 500.0, edit rng))
    hundredths = if rng.below(4) == 0 { 0 } else { any_size(1.0, 1e6, edit rng) }
    width = F64(fix_error * fix_error + hundredths * seconds / 400).sqrt()
    reach = any_size(width / 4.0, 100.0 * width, edit rng) + 1
    (east, north) = (rng.between(-reach, reach), rng.between(-reach, reach) * rng.below(2))
    start = -rng.below(2 * seconds)
    gap = Gap { from: fix(start, 0, 0), to: fix(start + seconds, east, north) }

    size = width + gap.meters()
    cell_meters = any_size(size / 30.0, 10.0 * size, edit rng).clamp(1, 100_000)
    (columns, rows, a) = (1 + rng.below(3), 1 + rng.below(3), rng.float())
    x = (a * F64(east) + width * rng.normal()).to_int_clamped()
    y = (a * F64(north) + width * rng.normal()).to_int_clamped()
    west = x - rng.below(columns + 1) * cell_meters
    south = y - rng.below(rows + 1) * cell_meters
    rate = SquareMetersPerSecond.units(hundredths)
    check_against_formula(gap, Grid { west, south, cell_meters, columns, rows }, fix_error, rate)
  }
}

test "a herd that crosses one cell sharply keeps to the limit, wherever its edges fall" {
  seconds = each(301, 601, 3600, 6000, 43_200)
  gap = Gap { from: fix(0, 0, 0), to: fix(seconds, 60_000, 0) }
  for step in 0..12 {
    grid = Grid {
      west: 250 * step - 60_000,
      south: -9000,
      cell_meters: 100_000,
      columns: 1,
      rows: 1,
    }

    check_against_formula(gap, grid, 1, 0)
    check_against_formula(gap, Grid { ..grid, west: 250 * step, cell_meters: 42_400 }, 1, 0)
  }
}
