// A blur is some seconds that are spread over the cells around a point, as a Gaussian.
//
// No cell's share is ever rounded by itself. What's rounded is the running total at each edge
// between cells, and a cell gets the difference between its two edges: first for the rows, and then
// along each row. Those differences add up to the whole, and any one of them can be worked out
// without the others, so threads that share a blur needn't talk.
//
// A cell's fair share is often less than a second, so rounding to the nearest would leave stripes.
// Each rounding adds a pseudorandom fraction, the dither, which makes it right on average.
part proofs/blur

import ./ground { Grid, SideCells, max_side }

// Fractions are in fixed point. A fraction of a blur's seconds fits in 32 bits.
const fraction_bits = 15
pub const whole = 1 << fraction_bits
pub const max_seconds = 65_535

pub type Fraction = u32 where it <= whole
pub type Dither = u32 where it < whole
pub type Seconds = u32 where it <= max_seconds

// A blur ends at this many standard deviations, beyond which a Gaussian has one part in 30,000.
pub const reach = 4.0
pub const steps = 4096
pub const steps_per_deviation = F64(steps) / (2.0 * reach)

// The normal distribution's cumulative function, from exactly nothing to exactly the whole.
pub const cumulative: List<Fraction> = List.filled_by(steps + 1, step => {
  erf_at = F64(step - steps / 2) / steps_per_deviation / F64(2).sqrt()
  share = 0.5 + 0.5 * erf_at.erf() / (reach / F64(2).sqrt()).erf()
  u32(nearest(share * F64(whole)))
})

pub fn nearest(number: F64) -> Int {
  number.round_half_even().to_int() else panic("a blur's numbers are finite")
}

// A place in that table has this many bits after the point.
pub const step_bits = 16

// The extra half step makes a lookup round to the nearest entry.
const middle_place = (steps + 1) << (step_bits - 1)

// Edge n is the one before cell n.
pub type Edge = u16 where it <= max_side

// A blur's shape along one axis, as the place in the table of the map's first edge, and the
// distance in the table from one edge to the next.
pub type Bell {
  origin: Int where -(1 << 60) <= it <= 1 << 60,
  stride: Int where 1 <= it <= 1 << 44,

  // The first of the map's cells that may get any time, and the one after the last.
  pub readonly first: Edge,
  pub readonly end: Edge,
  side: Edge,  // How many cells the map has along this axis.
}
  claim @first <= @end <= @side
  claim @first == 0 or @origin + @stride * @first <= 0
  claim @end == @side or @origin + @stride * @end >= steps << step_bits

// All three are in cells.
inline fn Bell.new(center: F64, deviation: F64, side: SideCells) -> Bell {
  claim result.side == side

  stride = nearest((steps_per_deviation * F64(1 << step_bits) / deviation).ceil())
  origin = middle_place - nearest(center * F64(stride))
  first = u16(min(max(-origin, 0) / stride, side))
  end = u16(min(max((steps << step_bits) - origin, 0).ceil_div(stride), side))
  Bell { origin, stride, first, end, side: u16(side) }
}

pub fn Bell.fraction_before(self, edge: u16) -> Fraction {
  claim never panics

  step = (@origin + @stride * edge) >> step_bits
  cumulative[step.clamp(0, steps)]  // The curve is flat beyond the table's ends.
}

pub data Blur { across: Bell, up: Bell, seconds: Seconds, seed: u32 }

pub spec fn Blur.is_for(self, grid: Grid) -> Bool { @up.side == grid.rows }

// The position and the standard deviation are in meters.
pub fn Blur.new(grid: Grid, x: F64, y: F64, deviation: F64, seconds: Seconds, seed: u32) -> Blur {
  require deviation >= 1.0
  claim result.is_for(grid) and result.seconds == seconds

  per_meter = 1.0 / F64(grid.cell_meters)
  Blur {
    across: Bell((x - F64(grid.west)) * per_meter, deviation * per_meter, grid.columns),
    up: Bell((y - F64(grid.south)) * per_meter, deviation * per_meter, grid.rows),
    seconds,
    seed,
  }
}

// Returns a fraction of some seconds, rounded up or down as the dither decides.
pub fn portion(seconds: Seconds, fraction: Fraction, dither: Dither) -> Seconds {
  claim result <= seconds
  claim if fraction == 0 { result == 0 }
  claim if fraction == whole { result == seconds }

  (seconds * fraction + dither) >> fraction_bits
}

pub fn Blur.seconds_south_of(self, row: u16) -> Seconds {
  portion(@seconds, @up.fraction_before(row), @seed % whole)
}

// Steps of the golden ratio keep the dithers of nearby rows far apart.
pub const dither_step: u32 = 0x9e37_79b9

pub fn row_dither(seed: u32, row: Int) -> Dither {
  (seed +% u32.wrap(row) *% dither_step) >> (32 - fraction_bits)
}

// This is what a blur means. The canvas paints it in a faster way, and is tested against it.
pub fn Blur.seconds_in(self, column: Edge, row: Edge) -> Seconds {
  claim never panics
  claim result == @seconds_west_of(column + 1, row) - @seconds_west_of(column, row)

  proof shares_rise(self, column, row)
  seconds = @seconds_south_of(row + 1) - @seconds_south_of(row)
  dither = row_dither(@seed, row)
  portion(seconds, @across.fraction_before(column + 1), dither)
    - portion(seconds, @across.fraction_before(column), dither)
}

pub spec fn Blur.seconds_on(self, grid: Grid) -> Int {
  range_list(0, grid.rows)
    .sum(row => range_list(0, grid.columns).sum(column => @seconds_in(u16(column), u16(row))))
}

// This is worked out from the map's edges, and not as whatever the cells didn't get, so that it
// can't hide a mistake in them.
pub fn Blur.seconds_off(self, grid: Grid) -> Int {
  proved require @is_for(grid)

  // No time is lost or made up.
  claim @seconds_on(grid) + result == @seconds

  proof cells_add_up_to_rows(self, grid, u16(grid.rows))
  south = @seconds_south_of(0)
  north = @seconds - @seconds_south_of(u16(grid.rows))
  var off = Int(south + north)

  west = @across.fraction_before(0)
  east = @across.fraction_before(u16(grid.columns))
  proof if west == 0 and east == whole { whole_rows_add_up(self, grid, u16(grid.rows)) }
  if west == 0 and east == whole { return off }

  proof {
    outer_rows_are_empty(self, grid, 0, @up.first)
    outer_rows_are_empty(self, grid, @up.end, u16(grid.rows))
  }

  for row in @up.first..@up.end {
    invariant off + @seconds_in_rows(grid, row) == north + @seconds_south_of(u16(row))

    seconds = @seconds_south_of(u16(row + 1)) - @seconds_south_of(u16(row))
    dither = row_dither(@seed, row)
    off += portion(seconds, west, dither) + seconds - portion(seconds, east, dither)
  }

  off
}
