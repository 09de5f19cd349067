// Made-up legs for tests.
import random { Rng }
import ./blur { Blur }
import ./bridge { Motion }
import ./gaps { Fix, Gap }
import ./ground { Grid, Point }
import ./legs { Leg }

// Starts on the map or a little way off it, and moves up to `stride` cells each way.
pub fn any_leg(grid: Grid, stride: Int, seconds: Int, edit rng: Rng) -> Leg {
  cell = grid.cell_meters
  from = Point {
    x: grid.west + rng.between(-3 * cell, (grid.columns + 3) * cell),
    y: grid.south + rng.between(-3 * cell, (grid.rows + 3) * cell),
  }

  to = Point {
    x: from.x + rng.below(2 * stride * cell + 1) - stride * cell,
    y: from.y + rng.below(2 * stride * cell + 1) - stride * cell,
  }

  start = rng.below(1 << 30)
  end = start + seconds
  Leg {
    gap: Gap { from: Fix { time: start, place: from }, to: Fix { time: end, place: to } },
    start,
    end,
  }
}

pub fn blurs_of(legs: [Leg], motion: Motion, grid: Grid) -> List<Blur> {
  var blurs = List<Blur>()
  for leg in legs { motion.spread(leg, grid, edit blurs) }
  blurs
}
