// Totals blurs on all cores. The work goes in rounds of two passes. In the first, each thread makes
// a batch of blurs and sorts them by the tiles that they touch. In the second, each tile belongs to
// one thread, which adds its part of those blurs. So there are no locks, and as every sum is of
// integers, the order of the work can't change the result.
import parallel
import ./blur { Blur, Fraction, portion }
import ./ground { Grid }
import ./usage { Usage }

const tile_columns = 64
const tile_rows = 64

// A row is painted this many cells at a time. The last block may run past the tile's edge, into
// padding that's never read.
const lanes = 8
const row_length = tile_columns + lanes

// This bounds how many blurs are in memory at once.
const batches_per_round = 64

// A tile has no cells until a blur touches it, since much of a large map is never visited.
type Tile { west: u16, south: u16, cells: List<Int> = [] }

fn tiles_across(grid: Grid) -> Int { grid.columns.ceil_div(tile_columns) }

fn tile_count(grid: Grid) -> Int { tiles_across(grid) * grid.rows.ceil_div(tile_rows) }

fn Tile.new(grid: Grid, number: Int) -> Tile {
  across = tiles_across(grid)
  Tile { west: u16(number % across * tile_columns), south: u16(number / across * tile_rows) }
}

simd fn Tile.paint(edit self, blurs: [Blur]) {
  @cells.grow_to(tile_rows * row_length, 0)
  var edges: [Fraction; row_length + 1] = [0; row_length + 1]
  for blur in blurs {
    first_column = max(blur.across.first(), @west)
    width = min(blur.across.end(), @west + tile_columns) - first_column
    blocks = width.ceil_div(lanes)
    for at in 0..blocks * lanes + 1 {
      edges[at] = blur.across.fraction_before(u16(first_column + at))
    }

    first_row = max(blur.up.first(), @south)
    var south = blur.seconds_south_of(u16(first_row))
    for row in first_row..min(blur.up.end(), @south + tile_rows) {
      seconds = blur.seconds_south_of(u16(row + 1)) - south
      south += seconds
      if seconds == 0 { continue }

      dither = blur.row_dither(u16(row))
      start = (row - @south) * row_length + first_column - @west
      for at in 0..blocks * lanes {
        @cells[start + at] += portion(seconds, edges[at + 1], dither)
          - portion(seconds, edges[at], dither)
      }
    }
  }
}

// A tile may overhang the map. What fell there is already counted as off the map.
fn Tile.copy_into(self, grid: Grid, edit cells: [Int]) {
  if @cells.is_empty() { return }
  width = min(tile_columns, grid.columns - @west)
  for row in 0..min(tile_rows, grid.rows - @south) {
    start = (@south + row) * grid.columns + @west
    cells[start..start + width].copy_from(@cells[row * row_length..][..width])
  }
}

// Blurs that follow each other are close together, so a tile's blurs are kept as runs of indexes.
type Run { start: Int, end: Int }
type Batch { blurs: List<Blur>, runs_by_tile: List<List<Run>>, off_map: Int }

fn Batch.new(grid: Grid, take blurs: List<Blur>) -> Batch {
  var runs_by_tile = List.filled(tile_count(grid), List<Run>()), off_map = 0
  for at, blur in blurs {
    off_map += blur.seconds_off(grid)
    (west, east) = (max(blur.across.first(), 0), min(blur.across.end(), grid.columns))
    (south, north) = (max(blur.up.first(), 0), min(blur.up.end(), grid.rows))
    if west >= east or south >= north { continue }

    for tile_row in south / tile_rows..north.ceil_div(tile_rows) {
      for tile_column in west / tile_columns..east.ceil_div(tile_columns) {
        edit runs = runs_by_tile[tile_row * tiles_across(grid) + tile_column]
        if edit runs.last() is some(run) and run.end == at {
          run.end += 1
        } else {
          runs.push(Run { start: at, end: at + 1 })
        }
      }
    }
  }

  Batch { blurs, runs_by_tile, off_map }
}

// Totals the blurs that `blurs_of` makes for each job. A job should make a few thousand.
pub fn total<Job>(grid: Grid, jobs: [Job], blurs_of: pure fn(Job) -> List<Blur>) -> Usage {
  var tiles = List.filled_by(tile_count(grid), number => Tile(grid, number))
  var usage = Usage.empty(grid)

  // Neighboring jobs tend to touch the same few tiles, so each round draws from the whole list.
  rounds = jobs.size.ceil_div(batches_per_round)
  for round in 0..rounds {
    batches = parallel.filled_by((jobs.size - round).ceil_div(rounds), at => {
      Batch(grid, blurs_of(jobs[round + at * rounds]))
    })

    usage.off_map += batches.sum(batch => batch.off_map)
    tiles.parallel_each((number, edit tile) => {
      for batch in batches {
        for run in batch.runs_by_tile[number] { tile.paint(batch.blurs[run.start..run.end]) }
      }
    })
  }

  for tile in take tiles { tile.copy_into(grid, edit usage.cells) }
  usage
}
