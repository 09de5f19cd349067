// Made-up fixes and legs for the modules' tests.
import random { Rng }
import ./blur { Blur }
import ./bridge { Motion }
import ./gaps { Fix, Gap, Instant }
import ./ground { Coordinate, Grid, Point }
import ./legs { Leg }

pub fn fix(time: Instant, x: Coordinate, y: Coordinate) -> Fix {
  Fix { time, place: Point { x, y } }
}

pub fn whole_leg(gap: Gap) -> Leg { Leg { gap, start: gap.from.time, end: gap.to.time } }

pub fn rest(place: Point, start: Instant, seconds: Int) -> Leg {
  whole_leg(Gap { from: Fix { time: start, place }, to: Fix { time: start + seconds, place } })
}

pub fn no_wandering(fix_error: F64) -> Motion { Motion { fix_error, variance_rate: 0.0 } }

// Starts on the map or a little way off it, and moves up to `stride` cells each way.
pub fn any_leg(grid: Grid, stride: Int, seconds: Int, edit rng: Rng) -> Leg {
  cell = grid.cell_meters
  from = Point {
    x: grid.west + rng.between(-3 * cell, (grid.columns + 3) * cell),
    y: grid.south + rng.between(-3 * cell, (grid.rows + 3) * cell),
  }

  to = Point {
    x: from.x + rng.below(2 * stride * cell + 1) - stride * cell,
    y: from.y + rng.below(2 * stride * cell + 1) - stride * cell,
  }

  start = rng.below(1 << 30)
  whole_leg(Gap {
    from: Fix { time: start, place: from },
    to: Fix { time: start + seconds, place: to },
  })
}

pub fn blurs_of(legs: [Leg], motion: Motion, grid: Grid) -> List<Blur> {
  var blurs = List<Blur>()
  for leg in legs { motion.spread(leg, grid, edit blurs) }
  blurs
}
