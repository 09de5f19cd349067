// The slow and obvious way to total blurs, with no tiles, threads or vectors.
import ./blur { Blur }
import ./ground { Grid }

// Asks every blur about every cell.
pub fn cells(grid: Grid, blurs: [Blur]) -> List<Int> {
  List.filled_by(grid.columns * grid.rows, at => {
    blurs.sum(blur => Int(blur.seconds_in(u16(at % grid.columns), u16(at / grid.columns))))
  })
}

// The chance that a Gaussian falls in the meters from `low`.
pub fn chance(low: Int, mean: F64, deviation: F64, meters: Int = 100) -> F64 {
  scale = deviation * F64(2).sqrt()
  (((F64(low + meters) - mean) / scale).erf() - ((F64(low) - mean) / scale).erf()) / 2.0
}
