// Totals blurs on all cores, in two passes. The first sorts them into tiles, a leg's at a time. In
// the second, a thread takes a tile, paints its blurs on a canvas of its own and adds that to the
// map. Every sum is of integers, so the order of the work can't change the result.
//
// Most legs go to the small tile that has their midpoint. Its canvas has a wide margin, so each of
// their blurs is painted once, whole. A leg that overflows the margin goes to every large tile that
// it may touch. Those have no margin, and each paints only its own part.
import parallel
import ./amounts { Amounts }
import ./blur
import ./bridge { Motion }
import ./canvas { Canvas, Patch }
import ./ground { Grid }
import ./group { Frame }
import ./legs { Leg }
import ./queue { Slices }
import ./routes { NumberedLeg, Route, legs_add_up, legs_fill_their_stretch }

const small_side = 64
const large_side = group.side
const margin = (large_side - small_side) / 2

// No blur of the leg reaches further than this many meters from its center. That allows for the
// rounding of its place in the table.
inline fn radius(leg: Leg, motion: Motion) -> F64 {
  (blur.reach + 0.01) * motion.deviation(leg.gap, 0.5)
}

// The cells along one axis that a leg's blurs may touch.
type Cover { middle: F64, half: F64 }

inline fn Cover.new(from: Int, to: Int, meters: F64, per_meter: F64) -> Cover {
  Cover {
    middle: F64(from + to) / 2.0 * per_meter,
    half: (F64(to - from).abs() / 2.0 + meters) * per_meter + 1.0,
  }
}

inline fn Cover.small_tile(self, tile_count: Int) -> Int {
  (@middle / F64(small_side)).to_int_clamped(0, tile_count - 1)
}

inline fn Cover.is_within(self, first: Int, size: Int) -> Bool {
  F64(first) <= @middle - @half and @middle + @half <= F64(first + size)
}

fn Cover.misses(self, side: Int) -> Bool { @middle + @half < 0.0 or @middle - @half > F64(side) }

// Returns the first and the last.
fn Cover.large_tiles(self, side: Int) -> (Int, Int) {
  (
    (@middle - @half).to_int_clamped(0, side - 1) / large_side,
    (@middle + @half).to_int_clamped(0, side - 1) / large_side,
  )
}

type Count = Int where 1 <= it <= ground.max_side

// How many tiles there are each way. The large ones are numbered first.
type Tiling {
  grid: Grid,
  large_across: Count,
  large_count: Size,
  small_across: Count,
  small_up: Count,
}

fn Tiling.new(grid: Grid) -> Tiling {
  large_across = grid.columns.ceil_div(large_side)
  Tiling {
    grid,
    large_across,
    large_count: large_across * grid.rows.ceil_div(large_side),
    small_across: grid.columns.ceil_div(small_side),
    small_up: grid.rows.ceil_div(small_side),
  }
}

fn Tiling.is_large(self, tile: Int) -> Bool { tile < @large_count }

fn Tiling.frame(self, tile: Int) -> Frame {
  if @is_large(tile) {
    (column, row) = (tile % @large_across * large_side, tile / @large_across * large_side)
    width = u16(min(@grid.columns - column, large_side))
    height = u16(min(@grid.rows - row, large_side))
    Frame { grid: @grid, column, row, width, height }
  } else {
    small = tile - @large_count
    (column, row) = (small % @small_across * small_side, small / @small_across * small_side)
    Frame { grid: @grid, column: column - margin, row: row - margin }
  }
}

// Returns what the leg covers across the map, and up it.
inline fn Tiling.covers(self, leg: Leg, motion: Motion) -> (Cover, Cover) {
  (from, to, meters) = (leg.gap.from.place, leg.gap.to.place, radius(leg, motion))
  per_meter = 1.0 / F64(@grid.cell_meters)
  (
    Cover(from.x - @grid.west, to.x - @grid.west, meters, per_meter),
    Cover(from.y - @grid.south, to.y - @grid.south, meters, per_meter),
  )
}

// Returns which of the small tiles holds all of the leg's blurs, if one does.
inline fn Tiling.small_tile(self, leg: Leg, motion: Motion) -> Int? {
  (across, up) = @covers(leg, motion)
  (column, row) = (across.small_tile(@small_across), up.small_tile(@small_up))
  fits = across.is_within(column * small_side - margin, large_side)
    and up.is_within(row * small_side - margin, large_side)
  if fits { row * @small_across + column } else { none }
}

// Legs that follow each other are close together, so a tile's are kept as runs of a route's gaps.
const routes_per_batch = 32
type Run { route: u8, first: u8, last: u8 } where first <= last

// One batch's legs in one tile.
type Lot { tile: Int, first_route: Int, runs: List<Run> }

fn Lot.leg_count(self) -> Int { @runs.sum(run => Int(run.last) - run.first + 1) }

spec fn seconds_in(runs: [Run], routes: [Route], first_route: Int) -> Int {
  runs.sum(run => if routes.get(first_route + run.route) is some(route) {
    route.seconds_before(run.last + 1) - route.seconds_before(run.first)
  } else {
    0
  })
}

spec fn Lot.seconds(self, routes: [Route]) -> Int { seconds_in(@runs, routes, @first_route) }

inline fn note(edit runs: List<Run>, route: u8, gap: u8) {
  if edit runs.last() is some(run) and run.route == route and Int(run.last) + 1 == gap {
    run.last = gap
  } else {
    runs.push(Run { route, first: gap, last: gap })
  }
}

// Returns the leg's seconds that are off the map, since no large tile counts them.
fn Tiling.sort_large(self, leg: Leg, motion: Motion, add_to: fn(Int)) -> Int {
  (across, up) = @covers(leg, motion)
  if across.misses(@grid.columns) or up.misses(@grid.rows) { return leg.seconds() }

  ((west, east), (south, north)) = (across.large_tiles(@grid.columns), up.large_tiles(@grid.rows))
  for row in south..=north {
    for column in west..=east { add_to(row * @large_across + column) }
  }

  if across.is_within(0, @grid.columns) and up.is_within(0, @grid.rows) { return 0 }
  motion.seconds_off(leg, @grid)
}

// The time in the legs that are too large for any small tile.
spec fn Tiling.large_seconds(self, legs: [NumberedLeg], motion: Motion) -> Int {
  legs.sum(found => if @small_tile(found.leg, motion) is none { found.leg.seconds() } else { 0 })
}

// Each tile's runs, as a batch is sorted.
type Sorter { large: List<List<Run>>, small: List<List<Run>>, off_map: Int = 0 }

spec fn Sorter.small_seconds(self, routes: [Route], first_route: Int) -> Int {
  @small.sum(runs => seconds_in(runs, routes, first_route))
}

inline fn Sorter.add(edit self, tiling: Tiling, routes: [Route], first_route: Size, at: u8) {
  require first_route + at < routes.size

  spec added = routes[first_route + at]
  claim @small_seconds(routes, first_route) + tiling.large_seconds(added.all_legs(), added.motion)
    == (old self).small_seconds(routes, first_route) + added.stretch.seconds()

  route = routes[first_route + at]
  proof {
    legs_fill_their_stretch(route)
    legs_add_up(route, 0, route.block.ends().size - 1)
  }

  for NumberedLeg { gap, leg } in route.legs(0, route.block.gap_count()) {
    invariant every later in _rest.remaining() {
      later.leg.seconds() == route.seconds_before(later.gap + 1) - route.seconds_before(later.gap)
    }

    invariant @small_seconds(routes, first_route)
        + _rest.remaining().sum(later => later.leg.seconds())
        + tiling.large_seconds(route.all_legs(), route.motion)
        - tiling.large_seconds(_rest.remaining(), route.motion)
      == (old self).small_seconds(routes, first_route) + route.stretch.seconds()

    if tiling.small_tile(leg, route.motion) is some(tile) {
      edit runs = @small[tile]
      spec before = seconds_in(runs, routes, first_route)
      note(edit runs, at, gap)
      prove seconds_in(runs, routes, first_route) == before + leg.seconds()
    } else {
      @off_map += tiling.sort_large(leg, route.motion, tile => note(edit @large[tile], at, gap))
    }
  }
}

type Batch { lots: List<Lot>, off_map: Int }

simd fn Batch.new(tiling: Tiling, routes: [Route], first_route: Size) -> Batch {
  require first_route <= routes.size

  // The small tiles get the routes' time, less that of the legs that are too large for them.
  spec batch = routes[first_route..].first_items(routes_per_batch)
  claim result.lots.sum(lot => if tiling.is_large(lot.tile) { 0 } else { lot.seconds(routes) })
    == batch.sum(
      route => route.stretch.seconds() - tiling.large_seconds(route.all_legs(), route.motion)
    )

  var sorter = Sorter {
    large: List.filled(tiling.large_count, []),
    small: List.filled(tiling.small_across * tiling.small_up, []),
  }

  for at in 0..min(routes.size - first_route, routes_per_batch) {
    invariant sorter.small_seconds(routes, first_route) == batch[..at].sum(
      route => route.stretch.seconds() - tiling.large_seconds(route.all_legs(), route.motion)
    )

    sorter.add(tiling, routes, first_route, u8(at))
  }

  var lots = List<Lot>()
  for tile, runs in sorter.large {
    if not runs.is_empty() { lots.push(Lot { tile, first_route, runs }) }
  }

  for at, runs in sorter.small {
    invariant lots.sum(lot => if tiling.is_large(lot.tile) { 0 } else { lot.seconds(routes) })
      == sorter.small[..at].sum(done => seconds_in(done, routes, first_route))

    if not runs.is_empty() {
      lots.push(Lot { tile: tiling.large_count + at, first_route, runs })
    }
  }

  Batch { lots, off_map: sorter.off_map }
}

// Returns the progress along a gap between which it's within `low` and `high` on one axis.
fn crossing(from: Int, to: Int, low: F64, high: F64) -> (F64, F64) {
  if from == to { return (0.0, 1.0) }
  (a, b) = ((low - F64(from)) / F64(to - from), (high - F64(from)) / F64(to - from))
  (min(a, b), max(a, b))
}

// Leaves out the slices of a long leg that are nowhere near the frame.
fn near(slices: Slices, frame: Frame) -> Slices {
  (grid, gap) = (frame.grid, slices.leg.gap)
  meters = radius(slices.leg, slices.motion) + F64(grid.cell_meters)
  far_side = F64(large_side * grid.cell_meters) + meters
  (west, south) =
    (grid.west + frame.column * grid.cell_meters, grid.south + frame.row * grid.cell_meters)
  across = crossing(gap.from.place.x - west, gap.to.place.x - west, -meters, far_side)
  up = crossing(gap.from.place.y - south, gap.to.place.y - south, -meters, far_side)
  slices.between(max(across.0, up.0), min(across.1, up.1))
}

// A crowded tile is painted as several jobs, so that it doesn't leave the other threads waiting.
const least_jobs = 48
const least_legs_per_job = 256

type Job { tile: Int, lots: List<Lot> = [], leg_count: Int = 0 }

// The longest jobs are put last, and are taken first.
fn Tiling.jobs(self, take lots: List<Lot>) -> List<Job> {
  claim every job in result {
    every lot in job.lots { lot.tile == job.tile }
  }

  claim every one: Lot {
    result.sum(job => job.lots.count(lot => lot == one)) == (old lots).count(lot => lot == one)
  }

  enough = max(lots.sum(lot => lot.leg_count()) / least_jobs, least_legs_per_job)
  lots.sort_by(lot => lot.tile)
  var jobs = List<Job>()
  spec sorted = lots
  for at, lot in take lots {
    invariant every one: Lot {
      jobs.sum(job => job.lots.count(held => held == one))
        == sorted[..at].count(held => held == one)
    }

    if not (jobs.last() is some(last) and last.tile == lot.tile and last.leg_count < enough) {
      jobs.push(Job { tile: lot.tile })
    }

    edit job = jobs[jobs.size - 1]
    job.leg_count += lot.leg_count()
    job.lots.push(lot)
  }

  jobs.sort_by(job => (@is_large(job.tile), job.leg_count))
  jobs
}

// The legs of a few runs are sliced before any is painted, so that their divisions overlap.
const runs_at_once = 8

inline fn Run.slice(self, route: Route, grid: Grid, edit legs: List<Slices>) {
  claim legs.sum(slices => slices.seconds())
    == (old legs).sum(slices => slices.seconds())
      + route.seconds_before(@last + 1)
      - route.seconds_before(@first)

  proof legs_add_up(route, @first, @last + 1)
  for found in route.legs(@first, Int(@last) + 1) {
    invariant legs.sum(slices => slices.seconds())
        + _rest.remaining().sum(later => later.leg.seconds())
      == (old legs).sum(slices => slices.seconds())
        + route.seconds_before(@last + 1)
        - route.seconds_before(@first)

    legs.push(Slices(found.leg, route.motion, grid))
  }
}

simd fn Job.paint(self, tiling: Tiling, routes: [Route], edit canvas: Canvas) {
  // A small tile's canvas gets all of its legs' time.
  spec is_small = not tiling.is_large(@tile)
  claim if is_small {
    canvas.seconds_taken() == old canvas.seconds_taken() + @lots.sum(lot => lot.seconds(routes))
  }

  frame = tiling.frame(@tile)
  var legs = List<Slices>()
  for at, lot in @lots {
    invariant if is_small {
      canvas.seconds_taken()
        == old canvas.seconds_taken() + @lots[..at].sum(done => done.seconds(routes))
    }

    spec before = canvas.seconds_taken()
    for start in 0..lot.runs.size by runs_at_once {
      invariant if is_small {
        canvas.seconds_taken() == before + seconds_in(lot.runs[..start], routes, lot.first_route)
      }

      legs.clear()
      for next in start..min(start + runs_at_once, lot.runs.size) {
        invariant legs.sum(slices => slices.seconds())
            + seconds_in(lot.runs[..start], routes, lot.first_route)
          == seconds_in(lot.runs[..next], routes, lot.first_route)

        run = lot.runs[next]
        run.slice(routes[lot.first_route + run.route], tiling.grid, edit legs)
      }

      if tiling.is_large(@tile) {
        for edit slices in legs { slices = near(slices, frame) }
      }

      canvas.add(legs)
    }
  }
}

simd fn Job.patches(self, tiling: Tiling, routes: [Route]) -> List<Patch> {
  var canvas = Canvas(tiling.frame(@tile))
  @paint(tiling, routes, edit canvas)
  canvas.finish()
}

// Adds the patch's cells that are on the map, and returns the seconds in those that aren't.
simd fn add_patch(edit cells: [Int], grid: Grid, patch: Patch) -> Int {
  claim cells.sum() + result == (old cells).sum() + patch.cells.value.sum(line => line.sum())

  var off_map = 0
  for up, line in patch.cells.value {
    invariant cells.sum() + off_map
      == (old cells).sum() + patch.cells.value[..up].sum(done => done.sum())

    spec before = cells.sum() + off_map
    is_on_map = 0 <= patch.row + up < grid.rows
    start = (patch.row + up) * grid.columns + patch.column
    if is_on_map and 0 <= patch.column <= grid.columns - line.size {
      edit row = cells[start..start + line.size]
      for at, seconds in line { row[at] += seconds }
    } else {
      for at, seconds in line {
        invariant cells.sum() + off_map == before + line[..at].sum()

        if is_on_map and 0 <= patch.column + at < grid.columns {
          cells[start + at] += seconds
        } else {
          off_map += seconds
        }
      }
    }
  }

  off_map
}

type Agenda { jobs: List<Job>, amounts: Amounts }

pub fn total(grid: Grid, routes: [Route]) -> Amounts {
  tiling = Tiling(grid)
  batches = parallel.filled_by(
    routes.size.ceil_div(routes_per_batch),
    at => Batch(tiling, routes, at * routes_per_batch),
  )

  var amounts = Amounts.empty(grid), lots = List<Lot>()
  for batch in take batches {
    amounts.off_map += batch.off_map
    lots.append(batch.lots)
  }

  finished = parallel.work_through(
    Agenda { jobs: tiling.jobs(lots), amounts },
    at_once: 256,
    next: (edit agenda) => agenda.jobs.pop(),
    run: (take job) => (tiling.is_large(job.tile), job.patches(tiling, routes)),
    finish: (edit agenda, take painted) => {
      (is_large, patches) = painted
      for patch in patches {
        off_map = add_patch(edit agenda.amounts.cells, grid, patch)
        if not is_large { agenda.amounts.off_map += off_map }
      }
    },
  )

  finished.amounts
}
