// Prepares 32 blurs for painting, with one in each lane: which rows and columns get any of their
// seconds, each row's share, and the fraction before each column.
//
// Places are in the blurs' table, as in `Bell`, but count from its middle. They fit in 32 bits as
// long as they're near it, so their sums and products wrap only where the result isn't used.
import ./blur { Fraction, cumulative, step_bits, steps, steps_per_deviation, whole }
import ./curve { middle }
import ./ground { Grid }
import ./lanes {
  Floats, Lanes, Signed, Words, floats, halves, high_product, lane_count, several, signed, words,
}
import ./queue { Queue }
import ./rounding

// A vector has the 16 edges of a strip of 15 columns, for a pair of rows.
pub const strip_columns = 15
pub const strips = 32
pub const side = strips * strip_columns
pub const pairs = side / 2

// A square of `side` cells each way, whose corner is at this column and row of the map. Only its
// first `width` columns and `height` rows have to be painted.
pub data Frame { grid: Grid, column: Int, row: Int, width: u16 = side, height: u16 = side }

// This place is a little past the table's end, and one further out would have the same fraction.
const beyond = (middle + 2) << step_bits

// For each blur, the frame's edge that's nearest to its center, and that edge's place.
type Axis { edge: Words, place: Words }

// `center` is in the map's cells, and `start` is the frame's first.
inline fn Axis.new(center: [F64; lane_count], stride: [F64; lane_count], start: Int) -> Axis {
  edge = words(k => i32((center[k] + (0.5 - F64(start))).to_int_clamped(0, side)))

  // These are all whole numbers, so a fused multiply-add is exact if its result is in the table.
  place = words(k => {
    exact = stride[k].mul_add(F64(edge[k]) + F64(start), -(center[k] * stride[k]).round_half_even())
    i32(exact.to_int_clamped(-beyond, beyond)) + (1 << (step_bits - 1))
  })

  Axis { edge, place }
}

pub type Group {
  across: Axis,
  up: Axis,
  stride: Words,
  per_stride: Floats,
  pub readonly seconds: Words,
  pub readonly seed: Words,
}

pub inline fn Group.new(blurs: Queue, at: Int, frame: Frame) -> Group {
  require 0 <= at <= queue.capacity - lane_count
  claim every k in 0..lane_count { result.seconds[k] == blurs.seconds[at + k] }

  per_meter = 1.0 / F64(frame.grid.cell_meters)
  var exact_stride = [0.0; lane_count], x = [0.0; lane_count], y = [0.0; lane_count]
  for k in 0..lane_count {
    deviation = blurs.deviation[at + k] * per_meter
    exact_stride[k] = (steps_per_deviation * F64(1 << step_bits) / deviation).ceil()
  }

  for k in 0..lane_count { x[k] = (blurs.x[at + k] - F64(frame.grid.west)) * per_meter }
  for k in 0..lane_count { y[k] = (blurs.y[at + k] - F64(frame.grid.south)) * per_meter }

  // Any stride that's longer than the table has the same effect.
  stride = words(k => i32(exact_stride[k].to_int_clamped(1, 2 * beyond)))
  Group {
    up: Axis(y, exact_stride, frame.row),
    across: Axis(x, exact_stride, frame.column),
    stride,
    per_stride: floats(k => 1.0 / F32(stride[k])),
    seconds: words(k => i32.wrap(blurs.seconds[at + k])),
    seed: words(k => i32.wrap(blurs.seed[at + k])),
  }
}

fn Axis.fraction(self, lane: Int, stride: Int, edge: Int) -> Fraction {
  place = @place[lane] + stride * (edge - @edge[lane])
  cumulative[(middle + (place >> step_bits)).clamp(0, steps)]
}

pub fn Group.fraction_west_of(self, lane: Int, column: Int) -> Fraction {
  @across.fraction(lane, @stride[lane], column)
}

pub fn Group.fraction_south_of(self, lane: Int, row: Int) -> Fraction {
  @up.fraction(lane, @stride[lane], row)
}

// No step of the table rises by more than this.
const steepest = 26

// Returns at least as many seconds as the group puts in any one cell. It's over 2^16 if a row may
// have 2^15, which is too many to double.
pub inline fn Group.peak(self) -> Int {
  var total = i32(0)
  for k in 0..lane_count {
    share = F32(min(((@stride[k] >> step_bits) + 1) * steepest, whole)) / F32(whole)
    in_row = F32(@seconds[k]) * share
    in_cell = if in_row < F32(whole - 2) { in_row * share } else { F32(blur.max_seconds) }
    total = total +% i32(in_cell.to_int_clamped(0, blur.max_seconds))
  }

  // A row and a cell may each be rounded up, and that product was rounded down.
  Int(total) + 3 * lane_count
}

// Sorts the fractions that a tail may have into 64 classes, roughly by their logarithms.
inline fn tail_class(tail: u16) -> u16 {
  min(min(tail, 12 + tail / 4), min(24 + tail / 16, min(36 + tail / 64, 63)))
}

// For each class, a distance from the table's middle beyond which a tail has at most the class's
// least fraction. It has a step to spare, which is far more than the F32s below can be out by.
const steps_per_unit = 8

const tail_units = lanes.byte_table(class => {
  var tail = u16(0)
  while tail_class(tail) < class { tail += 1 }
  (middle + 2 - cumulative.partition_point(fraction => fraction <= tail)).ceil_div(steps_per_unit)
})

inline fn tail_distances(tail: Lanes) -> Floats {
  found = lanes.look_up_bytes(tail_units, [halves(k => tail_class(tail[k]))])[0]
  distance = words(k => i32(found[k] % 256) * (steps_per_unit << step_bits))
  floats(k => F32(distance[k]))
}

// Each blur's pairs of rows, its strips or its columns.
pub data Spans { first: Words, end: Words }

pub inline fn Spans.up_to(self, limit: u16) -> Spans {
  Spans { first: @first, end: words(k => min(@end[k], i32(limit))) }
}

// Returns the blocks of `size` cells that are left when these fractions are cut off each end.
inline fn Axis.spans(self, per_stride: Floats, low: Lanes, high: Lanes, size: Int) -> Spans {
  below = tail_distances(low)
  above = tail_distances(high)
  first = floats(k => F32(@edge[k]) - (below[k] + F32(@place[k])) * per_stride[k])
  last = floats(k => F32(@edge[k]) + (above[k] - F32(@place[k])) * per_stride[k])
  per_cell = 1.0 / F32(size)
  Spans {
    first: words(k => i32((first[k] * per_cell).to_int_clamped(0, side / size))),
    end: words(k => i32((last[k] * per_cell + 1.0).to_int_clamped(0, side / size))),
  }
}

// A tail gets nothing until it has enough to make a whole second with the dither.
pub inline fn Group.rows(self) -> Spans {
  at_most_per_second = floats(k => 0.9999 / F32(@seconds[k]))
  south = floats(k => F32(~@seed[k] & (whole - 1)) * at_most_per_second[k])
  north = floats(k => F32(@seed[k] & (whole - 1)) * at_most_per_second[k])
  @up.spans(
    @per_stride,
    halves(k => u16(south[k].to_int_clamped(0, whole))),
    halves(k => u16(north[k].to_int_clamped(0, whole))),
    2,
  )
}

// Returns all the columns that each blur can reach.
pub inline fn Group.columns(self) -> Spans {
  @across.spans(@per_stride, [0; lane_count], [0; lane_count], 1)
}

// Walks north through every blur's rows at once. A 32-bit number is kept as two halves.
type Sweep {
  step: Signed,
  step_low: Lanes,
  stride: Signed,
  stride_low: Lanes,
  dither: Lanes,  // This has one more bit than a row's dither does.
  dither_low: Lanes,
  seconds: Lanes,
  offset: Lanes,
  south: Lanes = [0; lane_count],

  // No row so far has a second in a west tail that's less than this, or an east one up to this.
  // Both are fine fractions.
  west_tail: Lanes = [u16.max_value(); lane_count],
  east_tail: Lanes = [u16.max_value(); lane_count],
}

// This is the seconds before a fraction, plus a constant for each blur, modulo 2^16.
inline fn Sweep.portion(self, k: Int, fraction: u16) -> u16 {
  shifted = fraction +% @offset[k]
  low_bits_part = high_product(@seconds[k] +% @seconds[k], shifted)
  if @seconds[k] >= whole { low_bits_part +% shifted } else { low_bits_part }
}

inline fn Sweep.new(group: Group, rows: Spans, frame: Frame) -> Sweep {
  row = words(k => rows.first[k] *% 2)
  place = words(k => group.up.place[k] +% group.stride[k] *% (row[k] -% group.up.edge[k]))
  dither =
    words(k => group.seed[k] +% (row[k] +% i32.wrap(frame.row)) *% i32.wrap(blur.dither_step))
  seconds = halves(k => u16.wrap(group.seconds[k]))
  var sweep = Sweep {
    step: signed(k => i16(place[k] >> 16)),
    step_low: halves(k => u16.wrap(place[k])),
    stride: signed(k => i16(group.stride[k] >> 16)),
    stride_low: halves(k => u16.wrap(group.stride[k])),
    dither: halves(k => u16.wrap(dither[k] >> 16)),
    dither_low: halves(k => u16.wrap(dither[k])),
    seconds,
    offset: rounding.offsets([seconds], [halves(k => u16.wrap(group.seed[k]) % whole)])[0],
  }

  fraction = curve.fractions([sweep.step])[0]
  sweep.south = halves(k => sweep.portion(k, fraction[k]))
  sweep
}

const rows_at_once = 4

inline fn Sweep.next_step(edit self) -> Signed {
  @step_low = halves(k => @step_low[k] +% @stride_low[k])
  @step = signed(
    k => @step[k].saturating_add(
      if @step_low[k] < @stride_low[k] { @stride[k] +% 1 } else { @stride[k] }
    )
  )
  @step
}

inline fn Sweep.next_dither(edit self) -> Lanes {
  (high, low) = (u16(blur.dither_step >> 16), u16.wrap(blur.dither_step))
  dither = copy @dither
  @dither_low = halves(k => @dither_low[k] +% low)
  @dither = halves(k => dither[k] +% (if @dither_low[k] < low { high + 1 } else { high }))
  dither
}

// Returns twice the seconds of each of the next rows, and their offsets.
inline fn Sweep.next_rows(edit self) -> ([Lanes; rows_at_once], [Lanes; rows_at_once]) {
  var step = [[i16(0); lane_count]; rows_at_once]
  for j in 0..rows_at_once { step[j] = @next_step() }
  fraction = curve.fractions(step)
  through = several<rows_at_once>((j, k) => @portion(k, fraction[j][k]))

  var seconds = [[u16(0); lane_count]; rows_at_once], dither = [[u16(0); lane_count]; rows_at_once]
  for j in 0..rows_at_once { dither[j] = @next_dither() }
  for j in 0..rows_at_once {
    seconds[j] = halves(k => through[j][k] -% @south[k])
    @south = through[j]
  }

  doubled = several<rows_at_once>((j, k) => seconds[j][k] +% seconds[j][k])
  offset = rounding.offsets(doubled, dither)
  for j in 0..rows_at_once {
    per_second = rounding.fraction_per_second(seconds[j])
    east = halves(k => high_product(dither[j][k], per_second[k]))
    @east_tail = halves(k => min(@east_tail[k], east[k]))
    @west_tail = halves(k => min(@west_tail[k], per_second[k] -% east[k]))
  }

  (doubled, offset)
}

// Painting may read this many pairs past a blur's last.
pub const overrun = 5

// For each pair of rows, a word for each blur with the two doubled shares, and then one for each
// with the two offsets.
pub const words_per_pair = 2 * lane_count
pub type Shares = [u32; (pairs + overrun) * words_per_pair]

// Where a lane's word is. This is the order in which a processor interleaves two vectors.
type Slot = u8 where it < lane_count

pub const slots: [Slot; lane_count] = [
  0, 1, 2, 3, 16, 17, 18, 19, 4, 5, 6, 7, 20, 21, 22, 23, 8, 9, 10, 11, 24, 25, 26, 27, 12, 13, 14,
  15, 28, 29, 30, 31,
]

inline fn interleave(south: Lanes, north: Lanes, edit out: [u32]) {
  require out.size == lane_count

  low = halves(k => if k % 2 == 0 {
    south[k / 8 * 8 + k % 8 / 2]
  } else {
    north[k / 8 * 8 + k % 8 / 2]
  })

  high = halves(k => if k % 2 == 0 {
    south[k / 8 * 8 + 4 + k % 8 / 2]
  } else {
    north[k / 8 * 8 + 4 + k % 8 / 2]
  })

  for k in 0..16 { out[k] = u32(low[2 * k]) | (u32(low[2 * k + 1]) << 16) }
  for k in 0..16 {
    out[16 + k] = u32(high[2 * k]) | (u32(high[2 * k + 1]) << 16)
  }
}

// Shares each blur among its rows, and returns the strips that get any of it. No row may have as
// many as 2^15 seconds.
pub inline fn Group.share(self, rows: Spans, frame: Frame, edit shares: Shares) -> Spans {
  var most = i32(0)
  for k in 0..lane_count { most = max(most, rows.end[k] -% rows.first[k]) }
  count = min(Int(most), pairs)

  var sweep = Sweep(self, rows, frame)
  for pair in 0..count by rows_at_once / 2 {
    (doubled, offset) = sweep.next_rows()
    for j in 0..rows_at_once / 2 {
      at = (pair + j) * words_per_pair
      interleave(doubled[2 * j], doubled[2 * j + 1], edit shares[at..at + lane_count])
      interleave(
        offset[2 * j],
        offset[2 * j + 1],
        edit shares[at + lane_count..at + words_per_pair],
      )
    }
  }

  for pair in count..count + overrun {
    for k in 0..lane_count { shares[pair * words_per_pair + k] = 0 }
  }

  @across.spans(
    @per_stride,
    halves(k => sweep.west_tail[k].saturating_sub(1) / rounding.fine),
    halves(k => sweep.east_tail[k] / rounding.fine),
    strip_columns,
  )
}

const edge_numbers: [i32; 16] = [0, 1, 2, 3, 4, 5, 6, 7, 8, 9, 10, 11, 12, 13, 14, 15]

// Up to this stride, a place that's a strip past the table's end still fits in 32 bits. With a
// longer one, every edge that's two or more from the nearest is outside the table.
const long_stride = ((1 << 31) - 2 * beyond) / strip_columns

// Returns the steps at the edges of one blur's strip and the next, in alternate lanes.
pub inline fn Group.steps_across(self, lane: Int, first_edge: Words, first_place: Words) -> Signed {
  require 0 <= lane < lane_count

  stride = @stride[lane]
  var west = [i32(0); 16], east = [i32(0); 16], both = [u32(0); 16]
  if stride <= long_stride {
    for k in 0..16 { west[k] = first_place[lane] +% stride *% edge_numbers[k] }
    for k in 0..16 { east[k] = west[k] +% stride *% strip_columns }
  } else {
    for k in 0..16 {
      edge = first_edge[lane] +% edge_numbers[k]
      west[k] = @across.place[lane] +% stride *% edge.clamp(-2, 2)
      east[k] = @across.place[lane] +% stride *% (edge +% strip_columns).clamp(-2, 2)
    }
  }

  for k in 0..16 {
    both[k] = (u32.wrap(west[k]) >> 16) | (u32.wrap(east[k]) & 0xffff_0000)
  }

  signed(k => i16.wrap(both[k / 2] >> (16 * (k % 2))))
}

const blurs_at_once = 4

// For each lane in the mask, finds the fractions at the edges of its strip and the next one.
pub inline fn Group.fractions_across(self, strip: Words, mask: u32, edit out: [Lanes; lane_count]) {
  first_edge = words(k => strip[k] *% strip_columns -% @across.edge[k])
  first_place = words(k => @across.place[k] +% @stride[k] *% first_edge[k])
  var left = u64(mask)
  while left != 0 {
    // If the lanes run out, lane 0 is done again.
    var step = [[i16(0); lane_count]; blurs_at_once], chosen = [0; blurs_at_once]
    for j in 0..blurs_at_once {
      chosen[j] = left.trailing_zeros()
      left &= left -% 1
      step[j] = @steps_across(chosen[j] & (lane_count - 1), first_edge, first_place)
    }

    found = curve.fractions(step)
    for j in 0..blurs_at_once { out[chosen[j] & (lane_count - 1)] = found[j] }
  }
}
