// The slow and obvious way to total blurs, with no tiles, threads or vectors.
import ./blur { Blur }
import ./ground { Grid }
import ./zones { Corner }

// Asks every blur about every cell.
pub fn cells(grid: Grid, blurs: [Blur]) -> List<Int> {
  List.filled_by(grid.columns * grid.rows, at => {
    blurs.sum(blur => Int(blur.seconds_in(u16(at % grid.columns), u16(at / grid.columns))))
  })
}

// The chance that a Gaussian falls in the meters from `low`.
pub fn chance(low: Int, mean: F64, deviation: F64, meters: Int = 100) -> F64 {
  scale = deviation * F64(2).sqrt()
  (((F64(low + meters) - mean) / scale).erf() - ((F64(low) - mean) / scale).erf()) / 2.0
}

// Returns every two sides that share just one point, which is an end of neither. Each is given by
// its first corner. This solves for how far along each side their lines meet.
pub fn crossing_sides(corners: [Corner]) -> List<(Int, Int)> {
  var pairs = List<(Int, Int)>()
  for first, (x1, y1) in corners {
    for second in first + 1..corners.size {
      ((x2, y2), (x3, y3)) = (corners[first + 1], corners[second])
      (x4, y4) = corners[(second + 1) % corners.size]
      whole = (x2 - x1) * (y4 - y3) - (y2 - y1) * (x4 - x3)
      parts = [
        (x3 - x1) * (y4 - y3) - (y3 - y1) * (x4 - x3),
        (x3 - x1) * (y2 - y1) - (y3 - y1) * (x2 - x1),
      ]
      if parts.all(part => 0 < part * whole.sign() < whole.abs()) { pairs.push((first, second)) }
    }
  }

  pairs
}
