import random { Rng }
import sim
import tasks
import ./blur { Blur }
import ./gaps { Fix, Instant }
import ./ground { Coordinate, Point }
import ./legs { Leg }
import ./plain
import ./plan { ListedHerd, SquareMetersPerSecond }

const reserve = Plan {
  map: Grid { west: 0, south: 0, cell_meters: 100, columns: 10, rows: 10 },
  seasons: [
    Season { name: "wet", months: [1, 2, 3, 4, 5, 6] },
    Season { name: "dry", months: [7, 8, 9, 10, 11, 12] },
  ],
  max_gap_minutes: 60,
  max_speed_kmh: 3.6,
}

fn fix(time: Instant, x: Coordinate, y: Coordinate) -> Fix { Fix { time, place: Point { x, y } } }

fn maps_of(fixes_by_herd: [List<Fix>], plan: Plan = reserve) -> List<RangeMap> {
  tracks =
    List.filled_by(fixes_by_herd.size, at => Track("herd-{at}", packed.pack(fixes_by_herd[at])))
  var maps = List<RangeMap>()
  each_map(plan, screen_herds(tracks, plan), map => maps.push(map))
  maps
}

// Time 0 is the new year, when the dry season gives way to the wet one.
type AroundNewYear = Int where -9000 <= it <= 9000
type AroundMap = Int where -300 <= it <= 1300
type Sighting = (AroundNewYear, AroundMap, AroundMap)

test "each season's map has exactly that season's accepted time" (herds: [[Sighting; 8]; 2]) {
  tracks = herds.map(sightings => sightings.sorted().map(((time, x, y)) => fix(time, x, y)))
  var wet = 0, dry = 0
  for fixes in tracks {
    for at in 1..fixes.size {
      (from, to) = (fixes[at - 1], fixes[at])
      meters = F64((to.place.x - from.place.x).pow(2) + (to.place.y - from.place.y).pow(2)).sqrt()
      if meters <= F64(to.time - from.time) <= 3600.0 {
        wet += max(to.time, 0) - max(from.time, 0)
        dry += min(to.time, 0) - min(from.time, 0)
      }
    }
  }

  expect maps_of(tracks).map(map => map.usage.cells.sum() + map.usage.off_map)
    == [wet, dry, wet + dry]
}

test "a walk into a new season leaves each half on its own season's map" {
  maps = maps_of([
    [fix(-1000, 50, 550), fix(0, 500, 550), fix(1000, 950, 550)].map(late => Fix {
      ..late,
      time: late.time + 400,
    }),
  ])

  // The season changes at x = 320, and a blur reaches 80 m.
  for at in 0..100 {
    if at % 10 < 2 { expect maps[0].usage.cells[at] == 0 }
    if at % 10 > 3 { expect maps[1].usage.cells[at] == 0 }
    expect maps[2].usage.cells[at] == maps[0].usage.cells[at] + maps[1].usage.cells[at]
  }

  expect maps.map(map => map.usage.total()) == [1400, 600, 2000]
}

test "excluded gaps leave no trace on any map" {
  trusted: List<Fix> = [fix(0, 200, 200), fix(900, 400, 300), fix(1800, 300, 500)]
  expect maps_of([[fix(-3601, 900, 900)] + trusted + [fix(1810, 900, 100)]]) == maps_of([trusted])
}

test "a month that takes several blocks and jobs loses no leg" {
  count = 64 * packed.max_fixes + each(-1, 0, 1)
  maps = maps_of([List.filled_by(count + 1, second => fix(second, 550, 550))])
  expect maps[0].summary.whole.seconds == count
}

test "a season with no time has no ranges" {
  expect maps_of([[fix(0, 1, 1)]]).all(map => map.summary.whole.wider_cells == 0)
}

test "no map is made whose total is a second out" {
  sim.allow_panics(1)
  usage = Usage { cells: List.filled(100, 3), off_map: 7 }
  expect RangeMap("wet", usage, 307, reserve).usage == usage
  accepted = each(306, 308, 300)
  expect tasks.isolated(
    () => RangeMap("wet", usage, accepted, reserve).summary.off_map
  ) fails tasks.StopReport { .. }
}

// Works from a herd's fixes, with no blocks, stretches or tiles. Returns its blurs before and after
// the new year.
fn plain_blurs(fixes: [Fix], given: SquareMetersPerSecond?) -> (List<Blur>, List<Blur>) {
  accepted = List
    .filled_by(fixes.size - 1, at => Gap { from: fixes[at], to: fixes[at + 1] })
    .filter(gap => gap.meters() <= F64(gap.seconds()) <= 3600.0)
  var fit = Fit(12.0), before = List<Blur>(), after = List<Blur>()
  fit.add(accepted)
  var motion = fit.motion()
  if given is some(rate) {
    motion.variance_rate = "{rate}".to_float() else panic("it's a number")
  }

  for gap in accepted {
    (start, end) = (gap.from.time, gap.to.time)
    if start < 0 {
      motion.spread(Leg { gap, start, end: min(end, 0) }, reserve.map, edit before)
    }

    if end > 0 {
      motion.spread(Leg { gap, start: max(start, 0), end }, reserve.map, edit after)
    }
  }

  (before, after)
}

// Wanders over the map and off it around the new year, with a few long silences and wild fixes.
fn any_walk(count: Int, stride: Int, edit rng: Rng) -> List<Fix> {
  var time = -rng.below(400 * count), x = rng.below(1000), y = rng.below(1000)
  List.filled_by(count, _ => {
    time += if rng.below(30) == 0 { 3600 + rng.below(2) } else { 1 + rng.below(600) }
    x = (x + rng.between(-stride, stride)).clamp(-300, 1300)
    y = (y + rng.between(-stride, stride)).clamp(-300, 1300)
    fix(time, if rng.below(30) == 0 { 9000 } else { x }, y)
  })
}

// A map's total can't show a second that's in the wrong cell, or a herd that's given another's
// rate.
fn check_against_plain(seed: u32, rates: [SquareMetersPerSecond?; 2]) {
  var rng = random.new(seed)
  herds = [any_walk(packed.max_fixes + rng.below(40), 40, edit rng), any_walk(30, 250, edit rng)]
  blurs = List.filled_by(2, at => plain_blurs(herds[at], rates[at]))
  (dry, wet) = (blurs.flat_map(both => both.0), blurs.flat_map(both => both.1))
  expected = [wet, dry].map(season => Usage {
    cells: plain.cells(reserve.map, season),
    off_map: season.sum(one => one.seconds_off(reserve.map)),
  })

  var listed = List<ListedHerd>()
  for at, rate in reverse rates {
    if rate is some(wander_rate) { listed.push(ListedHerd { name: "herd-{at}", wander_rate }) }
  }

  maps = maps_of(herds, Plan { ..reserve, herds: listed, fix_error_meters: 12 })
  expect maps[0].usage == expected[0] and maps[1].usage == expected[1]
  expect maps[2].usage.cells
    == List.filled_by(100, at => expected[0].cells[at] + expected[1].cells[at])
}

test "each season's cells are what a plain version makes of the same fixes" (seed: u32) {
  check_against_plain(seed, [none, none])
}

test "a rate in the plan replaces that herd's alone, in every season" {
  check_against_plain(1, [each(none, 0, 45.15), each(none, 0, 0.01, 10_000)])
}

test "a second fix a few seconds after each doesn't shrink the ranges" {
  var rng = random.new(1)
  fixes = List.filled_by(300, n => fix(3000 * n, rng.between(400, 600), rng.between(400, 600)))
  pairs = fixes.flat_map(first => List.filled_by(2, n => Fix { ..first, time: first.time + 5 * n }))
  plan = Plan { ..reserve, map: Grid { ..reserve.map, cell_meters: 25, columns: 40, rows: 40 } }
  cells = [fixes, pairs].map(track => maps_of([track], plan)[0].summary.whole.wider_cells)
  expect 0.97 < F64(cells[1]) / F64(cells[0]) < 1.03
}
