import random
import ./blur { portion, row_dither }
import ./ground { Point }
import ./queue { Slices }
import ./walks { no_wandering, rest }

expect List.filled_by(steps, step => cumulative[step + 1] - cumulative[step]).max() == steepest

type Doublings = Int where 0 <= it <= 20

test "the spans leave out no second, and the shares are each row's own" (
  seed: u32,
  doublings: Doublings,
  seconds: u16,
) {
  grid = Grid { west: -700, south: 900, cell_meters: 100, columns: side, rows: side }
  frame = Frame { grid, column: 0, row: 0 }
  motion = no_wandering(F64(1 << doublings) * 1.1)
  var rng = random.new(seed)
  var waiting = Queue()
  var shares: Shares = [0; (pairs + overrun) * words_per_pair]
  legs = List.filled_by(
    lane_count,
    k => walks.any_leg(grid, 0, max(Int(seconds) >> (k % 16), 1), edit rng),
  )
  for leg in legs { expect waiting.add(Slices(leg, motion, grid), 0) == 1 }

  blurs = Group(waiting, 0, frame)
  rows = blurs.rows()
  columns = blurs.share(rows, frame, edit shares)
  for k, plain in walks.blurs_of(legs, motion, grid) {
    (first, end) = (u16(2 * rows.first[k]), u16(2 * rows.end[k]))
    expect plain.seconds_south_of(first) == plain.seconds_south_of(0)
    expect plain.seconds_south_of(end) == plain.seconds_south_of(side)

    edges = [0, columns.first[k] * strip_columns, columns.end[k] * strip_columns, side]
    for row in first..end {
      share = plain.seconds_south_of(u16(row + 1)) - plain.seconds_south_of(u16(row))
      word = shares[(row - first) / 2 * words_per_pair + slots[k]]
      expect u16.wrap(word >> (row % 2 * 16)) == u16.wrap(2 * share)
      if share >= whole { expect blurs.peak() > u16.max_value() }

      before = edges.map(
        edge => portion(share, plain.across.fraction_before(u16(edge)), row_dither(plain.seed, row))
      )
      expect before[0] == before[1] and before[2] == before[3]
    }
  }
}

// The canvas relies on this to carry its 16-bit sums in time.
test "no cell gets more than the peak, even if all of a group's blurs are on its middle" {
  grid = Grid { west: 0, south: 0, cell_meters: 100, columns: 1, rows: 1 }
  (place, seconds) = (Point { x: 50, y: 50 }, each(1, 900, 65_535))
  legs = List.filled_by(lane_count, start => rest(place, start, seconds))
  for step in 0..200 {
    motion = no_wandering(F64(1.05).powi(step))
    var waiting = Queue()
    for leg in legs { expect waiting.add(Slices(leg, motion, grid), 0) == 1 }
    peak = Group(waiting, 0, Frame { grid, column: 0, row: 0 }).peak()
    expect walks.blurs_of(legs, motion, grid).sum(one => Int(one.seconds_in(0, 0))) <= peak
  }
}
