import ./blur { Seconds }
import ./ground { Point }
import ./plain

fn check_against_plain(grid: Grid, jobs: [List<Blur>]) {
  usage = total(grid, jobs, job => job)
  blurs = jobs.flat_map(job => job)
  expect usage.cells == plain.cells(grid, blurs)
  expect usage.total() == blurs.sum(blur => Int(blur.seconds))
}

// A spot's place is in hundredths of the map's size, and may be off it.
type Percent = Int where -20 <= it <= 120
type Doublings = Int where 0 <= it <= 11
type Spot { x: Percent, y: Percent, doublings: Doublings, seconds: Seconds, seed: u32 }
type Columns = Int where 1 <= it <= 2 * tile_columns + 3
type Rows = Int where 1 <= it <= 2 * tile_rows + 3

test "tiles give what the plain version does" (columns: Columns, rows: Rows, spots: [Spot; 4]) {
  grid = Grid { west: 0, south: 0, cell_meters: 10, columns, rows }
  blurs = spots.map(spot => {
    (x, y) = (F64(spot.x * columns) / 10.0, F64(spot.y * rows) / 10.0)
    Blur(grid, x, y, F64(1 << spot.doublings), spot.seconds, spot.seed)
  })

  check_against_plain(grid, [copy blurs[..3], copy blurs[3..]])
}

test "a blur where four tiles meet is shared among them exactly" {
  grid = Grid { west: 0, south: 0, cell_meters: 10, columns: tile_columns + 9, rows: tile_rows + 2 }
  (x, y) = (F64(tile_columns * 10 + each(-41, 0, 3)), F64(tile_rows * 10 + each(-1, 0)))
  check_against_plain(grid, [[Blur(grid, x, y, each(1.0, 10.0, 300.0), 65_535, u32.max_value())]])
}

test "every job is done once, however many rounds there are" {
  grid = Grid { west: 0, south: 0, cell_meters: 10, columns: 5, rows: 3 }
  count = each(0, 1, batches_per_round, batches_per_round + 1, 3 * batches_per_round - 1)
  jobs: List<List<Blur>> =
    List.filled_by(count, n => [Blur(grid, F64(n % 50), 9.0, 8.0, u32(n + 1), u32(n))])
  check_against_plain(grid, jobs)
}

test "no time is lost from a blur of any size at any place" (
  corner: Point,
  at: Point,
  doublings: u8,
  seconds: Seconds,
  seed: u32,
) {
  grid = Grid {
    west: corner.x,
    south: corner.y,
    cell_meters: each(1, 100_000),
    columns: 9,
    rows: 4,
  }

  check_against_plain(grid, [
    [Blur(grid, F64(at.x), F64(at.y), (F64(doublings) / 5.0).exp2(), seconds, seed)],
  ])
}

test "one cell can hold more seconds than fit in 32 bits" {
  grid = Grid { west: 0, south: 0, cell_meters: 100, columns: 1, rows: 1 }
  blurs = List.filled(70_000, Blur(grid, 50.0, 50.0, 1.0, 65_535, 0))
  expect total(grid, [blurs], job => job) == Usage { cells: [70_000 * 65_535], off_map: 0 }
}
