// The slow and obvious way to total blurs, with no tiles, threads or vectors.
import ./blur { Blur, portion, row_dither }
import ./ground { Grid }

fn seconds_in(blur: Blur, column: u16, row: u16) -> Int {
  seconds = blur.seconds_south_of(row + 1) - blur.seconds_south_of(row)
  dither = row_dither(blur.seed, row)
  portion(seconds, blur.across.fraction_before(column + 1), dither)
    - portion(seconds, blur.across.fraction_before(column), dither)
}

// Asks every blur about every cell.
pub fn cells(grid: Grid, blurs: [Blur]) -> List<Int> {
  List.filled_by(grid.columns * grid.rows, at => {
    blurs.sum(blur => seconds_in(blur, u16(at % grid.columns), u16(at / grid.columns)))
  })
}

// The chance that a Gaussian falls in the 100 meters from `low`.
pub fn chance(low: Int, mean: F64, deviation: F64) -> F64 {
  scale = deviation * F64(2).sqrt()
  (((F64(low + 100) - mean) / scale).erf() - ((F64(low) - mean) / scale).erf()) / 2.0
}
