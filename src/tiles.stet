// Totals blurs on all cores. The work goes in rounds of two passes. In the first, each thread makes
// a batch of blurs and sorts them by the tiles that they touch. In the second, each tile belongs to
// one thread, which adds its part of those blurs. So there are no locks, and as every sum is of
// integers, the order of the work can't change the result.
import parallel
import ./blur { Blur, Dither, Edge, Fraction, Seconds, portion, row_dither }
import ./ground { Grid, max_side }
import ./usage { Usage }

const tile_columns = 64
const tile_rows = 64

// A blur is painted in strips of this many columns. The last strip may run past the tile's edge,
// into padding that never reaches the map.
const lanes = 16
const row_length = tile_columns + lanes

// This bounds how many blurs are in memory at once.
const batches_per_round = 64

// A tile has no cells until a blur touches it, since much of a large map is never visited.
//
// Seconds are added in 32 bits, which doubles the cells in a vector. No cell of `recent` can have
// more than `recent_seconds`, so they're carried into `earlier` before that outgrows 32 bits.
type Tile {
  west: Edge,
  south: Edge,
  recent: List<u32> = [],
  recent_seconds: Int = 0,
  earlier: List<Int> = [],
}

fn tiles_across(grid: Grid) -> Int { grid.columns.ceil_div(tile_columns) }

fn tile_count(grid: Grid) -> Int { tiles_across(grid) * grid.rows.ceil_div(tile_rows) }

fn Tile.new(grid: Grid, number: Int) -> Tile {
  across = tiles_across(grid)
  Tile { west: u16(number % across * tile_columns), south: u16(number / across * tile_rows) }
}

fn Tile.carry(edit self) {
  @earlier.grow_to(@recent.size, 0)
  for at, edit seconds in @recent { @earlier[at] += replace(edit seconds, 0) }
  @recent_seconds = 0
}

// One row's part of a blur. `start` is the index of the row's first cell.
type RowShare { start: u16 = 0, seconds: Seconds = 0, dither: Dither = 0 }

// Lists the tile's rows that get any of the blur's seconds, and returns how many there are. That's
// hard to predict, so every row is stored, and an empty one is then overwritten.
inline fn Tile.share_rows(self, blur: Blur, edit shares: [RowShare; tile_rows]) -> Int {
  first = max(blur.up.first, @south)
  var count = 0, before = blur.seconds_south_of(u16(first))
  for row in first..min(blur.up.end, @south + tile_rows) {
    through = blur.seconds_south_of(u16(row + 1))
    shares[count] = RowShare {
      start: u16((row - @south) * row_length),
      seconds: through - before,
      dither: row_dither(blur.seed, row),
    }

    count += Int(through != before)
    before = through
  }

  count
}

inline fn Tile.paint_strip(edit self, blur: Blur, shares: [RowShare], column: Int) {
  require 0 <= column < max_side + tile_columns

  var west: [Fraction; lanes] = [0; lanes], east: [Fraction; lanes] = [0; lanes]
  for lane in 0..lanes {
    east[lane] = blur.across.fraction_before(u16(column + lane + 1))
  }

  first_edge = blur.across.fraction_before(u16(column))
  for lane in 0..lanes {
    west[lane] = if lane == 0 { first_edge } else { east[lane - 1] }
  }

  // These sums never wrap, since `paint` carries in time and no east edge is below its west one.
  // The wrapping operators only keep overflow tests out of the vector loop.
  edit from_column = @recent[column - @west..]
  for share in shares {
    edit cells = from_column[share.start..][..lanes]
    for lane in 0..lanes {
      cells[lane] = cells[lane]
        +% portion(share.seconds, east[lane], share.dither)
        -% portion(share.seconds, west[lane], share.dither)
    }
  }
}

simd fn Tile.paint(edit self, blurs: [Blur]) {
  @recent.grow_to(tile_rows * row_length, 0)
  var shares = [RowShare {}; tile_rows]
  for blur in blurs {
    if @recent_seconds + blur.seconds > u32.max_value() { @carry() }
    @recent_seconds += blur.seconds

    count = @share_rows(blur, edit shares)
    first = max(blur.across.first, @west)
    end = min(blur.across.end, @west + tile_columns)
    for column in first..end by lanes { @paint_strip(blur, shares[..count], column) }
  }
}

// A tile may overhang the map. What fell there is already counted as off the map.
fn Tile.finish(take self, grid: Grid, edit cells: [Int]) {
  if @recent.is_empty() { return }
  @carry()
  width = min(tile_columns, grid.columns - @west)
  for row in 0..min(tile_rows, grid.rows - @south) {
    start = (@south + row) * grid.columns + @west
    cells[start..start + width].copy_from(@earlier[row * row_length..][..width])
  }
}

// Blurs that follow each other are close together, so a tile's blurs are kept as runs of indexes.
type Run { start: Int, end: Int }
type Batch { blurs: List<Blur>, runs_by_tile: List<List<Run>>, off_map: Int }

fn Batch.new(grid: Grid, take blurs: List<Blur>) -> Batch {
  var runs_by_tile = List.filled(tile_count(grid), List<Run>()), off_map = 0
  for at, blur in blurs {
    off_map += blur.seconds_off(grid)
    (west, east) = (Int(blur.across.first), Int(blur.across.end))
    (south, north) = (Int(blur.up.first), Int(blur.up.end))
    if west >= east or south >= north { continue }

    for tile_row in south / tile_rows..north.ceil_div(tile_rows) {
      for tile_column in west / tile_columns..east.ceil_div(tile_columns) {
        edit runs = runs_by_tile[tile_row * tiles_across(grid) + tile_column]
        if edit runs.last() is some(run) and run.end == at {
          run.end += 1
        } else {
          runs.push(Run { start: at, end: at + 1 })
        }
      }
    }
  }

  Batch { blurs, runs_by_tile, off_map }
}

// Totals the blurs that `blurs_of` makes for each job. A job should make a few thousand.
pub fn total<Job>(grid: Grid, jobs: [Job], blurs_of: pure fn(Job) -> List<Blur>) -> Usage {
  var tiles = List.filled_by(tile_count(grid), number => Tile(grid, number))
  var usage = Usage.empty(grid)

  // Neighboring jobs tend to touch the same few tiles, so each round draws from the whole list.
  rounds = jobs.size.ceil_div(batches_per_round)
  for round in 0..rounds {
    batches = parallel.filled_by((jobs.size - round).ceil_div(rounds), at => {
      Batch(grid, blurs_of(jobs[round + at * rounds]))
    })

    usage.off_map += batches.sum(batch => batch.off_map)
    tiles.parallel_each((number, edit tile) => {
      for batch in batches {
        for run in batch.runs_by_tile[number] { tile.paint(batch.blurs[run.start..run.end]) }
      }
    })
  }

  for tile in take tiles { tile.finish(grid, edit usage.cells) }
  usage
}
