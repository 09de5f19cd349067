import random
import ./blur { Bell }
import ./gaps { Fix, Gap }
import ./ground { Point }
import ./legs { Stretch }
import ./packed { Block }
import ./plain
import ./walks { no_wandering, rest, whole_leg }

fn total_of(grid: Grid, legs: [Leg], motion: Motion) -> Amounts {
  blocks = legs.map(leg => Block([leg.gap.from, leg.gap.to]))
  routes = List.filled_by(legs.size, at => {
    Route(blocks[at], Stretch { month: 1, start: legs[at].start, end: legs[at].end }, motion)
  })

  total(grid, routes)
}

fn check_against_plain(grid: Grid, legs: [Leg], motion: Motion) {
  amounts = total_of(grid, legs, motion)
  expect amounts.cells == plain.cells(grid, walks.blurs_of(legs, motion, grid))
  expect amounts.total() == legs.sum(leg => leg.seconds())
}

// A halt's place is in hundredths of the map's size, and may be off it.
type Percent = Int where -20 <= it <= 120
type Doublings = Int where 0 <= it <= 11
type Seconds = u16 where it > 0
type Halt { x: Percent, y: Percent, seconds: Seconds, start: u32 }
type SideCells = Int where 1 <= it <= 2 * small_side + 3

test "tiles give what the plain version does" (
  columns: SideCells,
  rows: SideCells,
  doublings: Doublings,
  halts: [Halt; 4],
) {
  grid = Grid { west: 0, south: 0, cell_meters: 10, columns, rows }
  legs = halts.map(
    halt => rest(
      Point { x: halt.x * columns / 10, y: halt.y * rows / 10 },
      halt.start,
      halt.seconds,
    )
  )
  check_against_plain(grid, legs, no_wandering(F64(1 << doublings)))
}

test "long legs give what the plain version does, in small tiles or across large ones" (
  seed: u32,
  is_upright: Bool,
  doublings: Doublings,
) {
  var rng = random.new(seed)
  (columns, rows) = if is_upright { (2, 2 * large_side + 9) } else { (2 * large_side + 9, 2) }
  grid = Grid { west: 0, south: 0, cell_meters: 10, columns, rows }
  ends = List.filled_by(2, n => {
    (along, aside) = (rng.between(-2000, 12_000), rng.between(-40, 60))
    Fix {
      time: 50 * n,
      place: if is_upright { Point { x: aside, y: along } } else { Point { x: along, y: aside } },
    }
  })

  leg = Leg { gap: Gap { from: ends[0], to: ends[1] }, start: rng.below(9), end: 50 - rng.below(9) }
  check_against_plain(grid, [leg], Motion { fix_error: F64(1 << doublings), variance_rate: 30.0 })
}

test "a blur where four tiles meet is shared among them exactly" {
  (side, fix_error) =
    each((small_side, 1.0), (small_side, 10.0), (small_side, 300.0), (large_side, 700.0))
  grid = Grid { west: 0, south: 0, cell_meters: 10, columns: side + 9, rows: side + 2 }
  place = Point { x: side * 10 + each(-41, 0, 3), y: side * 10 + each(-1, 0) }
  check_against_plain(grid, [rest(place, 0, 65_535)], no_wandering(fix_error))
}

test "a blur that only just fits in the margin, or only just doesn't, loses nothing" {
  grid = Grid { west: 0, south: 0, cell_meters: 10, columns: small_side, rows: 1 }
  legs = List.filled_by(8, n => rest(Point { x: n % 2 * 639, y: 0 }, n, 65_535))
  check_against_plain(grid, legs, no_wandering(F64(margin * 10 / 4 + each(-6..4))))
}

test "every leg is painted once, however many batches and jobs there are" {
  grid = Grid { west: 0, south: 0, cell_meters: 10, columns: 5, rows: 3 }
  count = each(0, 1, routes_per_batch, routes_per_batch + 1, 3 * least_legs_per_job - 1)
  check_against_plain(
    grid,
    List.filled_by(count, n => rest(Point { x: n % 50, y: 9 }, n, n + 1)),
    no_wandering(8.0),
  )
}

test "no time is lost from a blur of any size at any place" (
  corner: Point,
  at: Point,
  doublings: u8,
  seconds: Seconds,
  start: u32,
) {
  grid = Grid {
    west: corner.x,
    south: corner.y,
    cell_meters: each(1, 100_000),
    columns: 9,
    rows: 4,
  }

  check_against_plain(grid, [rest(at, start, seconds)], no_wandering((F64(doublings) / 5.0).exp2()))
}

test "one cell can hold more seconds than fit in 32 bits" {
  grid = Grid { west: 0, south: 0, cell_meters: 100, columns: 1, rows: 1 }
  legs = List.filled(2, rest(Point { x: 50, y: 50 }, 0, 35_000 * 65_535))
  expect total_of(grid, legs, no_wandering(1.0)) == Amounts { cells: [70_000 * 65_535], off_map: 0 }
}

type Wandering = Int where 0 <= it <= 20

// Only a heavy blur has whole seconds in its far tails. This asks about fractions, which all have.
test "a slice that a large tile leaves out has no part of its blur there" (
  seed: u32,
  doublings: Doublings,
  wandering: Wandering,
) {
  var rng = random.new(seed)
  grid = Grid { west: -900, south: 70, cell_meters: 10, columns: 1000, rows: 1100 }
  leg = walks.any_leg(grid, 1000, 1 + rng.below(200), edit rng)
  motion = Motion {
    fix_error: F64(1 << doublings),
    variance_rate: F64((1 << wandering) - 1) * rng.float(),
  }

  (tiling, blurs) = (Tiling(grid), walks.blurs_of([leg], motion, grid))
  for tile in 0..tiling.large_count {
    frame = tiling.frame(tile)
    kept = near(Slices(leg, motion, grid), frame)
    for at, one in blurs {
      if reaches(one.across, frame.column, frame.width)
          and reaches(one.up, frame.row, frame.height) {
        expect kept.first <= at < kept.end
      }
    }
  }
}

fn reaches(bell: Bell, first: Int, size: Int) -> Bool {
  bell.fraction_before(u16(first)) != bell.fraction_before(u16(first + size))
}

test "heavy blurs leave their far tails in the large tile that they're approaching" {
  (is_upright, is_forward) = (each(false, true), each(false, true))
  (columns, rows) = if is_upright { (1, large_side + 40) } else { (large_side + 40, 1) }
  grid = Grid { west: 0, south: 0, cell_meters: 10, columns, rows }
  ends = (if is_forward { [0, 9000] } else { [9000, 0] }).map(along => if is_upright {
    Point { x: 5, y: along }
  } else {
    Point { x: along, y: 5 }
  })

  end = 40 * 60_000
  gap = Gap { from: Fix { time: 0, place: ends[0] }, to: Fix { time: end, place: ends[1] } }
  check_against_plain(grid, [whole_leg(gap)], no_wandering(240.0))
}

test "no blur reaches past its leg's cover" (
  seed: u32,
  doublings: Doublings,
  wandering: Wandering,
) {
  var rng = random.new(seed)
  leg = walks.any_leg(
    Grid { west: 0, south: 0, cell_meters: 10, columns: 9, rows: 9 },
    30,
    1 + rng.below(60),
    edit rng,
  )
  motion = Motion {
    fix_error: F64(1 << doublings) * (1.0 + rng.float()),
    variance_rate: F64((1 << wandering) - 1) * rng.float(),
  }

  grid = Grid { west: -50_000, south: -40_000, cell_meters: 10, columns: 10_000, rows: 10_000 }
  (across, up) = Tiling(grid).covers(leg, motion)
  for one in walks.blurs_of([leg], motion, grid) {
    for (bell, cover) in [(one.across, across), (one.up, up)] {
      expect cover.middle - cover.half <= F64(bell.first)
        and F64(bell.end) <= cover.middle + cover.half
    }
  }
}

test "a large leg's time off the map is exact, however close it comes to any edge" {
  (columns, rows) = each((40, 90), (90, 40))
  grid = Grid { west: 0, south: 0, cell_meters: 10, columns, rows }
  motion = no_wandering(each(1.0, 20.0))
  for inward in -120..120 by 7 {
    for (x, y) in [
      (inward, 200),
      (10 * columns - inward, 200),
      (200, inward),
      (200, 10 * rows - inward),
    ] {
      leg = rest(Point { x, y }, 0, 65_535)
      var tiles = List<Int>()
      off_map = Tiling(grid).sort_large(leg, motion, tile => tiles.push(tile))
      expect off_map == motion.seconds_off(leg, grid)
      expect tiles == [0] or tiles == [] and off_map == 65_535
    }
  }
}
