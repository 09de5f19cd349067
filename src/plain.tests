// Slow and obvious models that the tests check the real code against: of totaling blurs, of the
// bridge's formula and of finding sides that cross. Keep them apart from the code that they check.
import ./blur { Blur }
import ./gaps { Gap }
import ./ground { Grid }
import ./zones { Corner }

// Asks every blur about every cell, with no tiles, threads or vectors.
pub fn cells(grid: Grid, blurs: [Blur]) -> List<Int> {
  List.filled_by(grid.columns * grid.rows, at => {
    blurs.sum(blur => Int(blur.seconds_in(u16(at % grid.columns), u16(at / grid.columns))))
  })
}

// The chance that a Gaussian falls in the meters from `low`.
pub fn chance(low: Int, mean: F64, deviation: F64, meters: Int = 100) -> F64 {
  scale = deviation * F64(2).sqrt()
  (((F64(low + meters) - mean) / scale).erf() - ((F64(low) - mean) / scale).erf()) / 2.0
}

// Adds up README.md's formula over a thousand moments of the gap.
pub fn seconds_by_formula(gap: Gap, grid: Grid, fix_error: Int, rate: F64) -> List<F64> {
  (from, to, seconds, cell) = (gap.from.place, gap.to.place, F64(gap.seconds()), grid.cell_meters)
  var cells = List.filled(grid.columns * grid.rows, 0.0)
  for moment in 0..1000 {
    a = (F64(moment) + 0.5) / 1000.0
    deviation = (F64(fix_error * fix_error) + rate * seconds * a * (1.0 - a)).sqrt()
    (x, y) = (F64(from.x) + a * F64(to.x - from.x), F64(from.y) + a * F64(to.y - from.y))
    across = List.filled_by(grid.columns, n => chance(grid.west + n * cell, x, deviation, cell))
    up = List.filled_by(grid.rows, n => chance(grid.south + n * cell, y, deviation, cell))
    for at, edit sum in cells {
      sum += seconds / 1000.0 * across[at % grid.columns] * up[at / grid.columns]
    }
  }

  cells
}

// Returns every two sides that share just one point, which is an end of neither. Each is given by
// its first corner. This solves for how far along each side their lines meet.
pub fn crossing_sides(corners: [Corner]) -> List<(Int, Int)> {
  var pairs = List<(Int, Int)>()
  for first, (x1, y1) in corners {
    for second in first + 1..corners.size {
      ((x2, y2), (x3, y3)) = (corners[first + 1], corners[second])
      (x4, y4) = corners[(second + 1) % corners.size]
      whole = (x2 - x1) * (y4 - y3) - (y2 - y1) * (x4 - x3)
      parts = [
        (x3 - x1) * (y4 - y3) - (y3 - y1) * (x4 - x3),
        (x3 - x1) * (y2 - y1) - (y3 - y1) * (x2 - x1),
      ]
      if parts.all(part => 0 < part * whole.sign() < whole.abs()) { pairs.push((first, second)) }
    }
  }

  pairs
}
