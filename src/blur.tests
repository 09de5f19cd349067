import random
import ./ground { Point }
import ./plain

const small_map = Grid { west: -500, south: 200, cell_meters: 100, columns: 12, rows: 9 }

test "the table rises from nothing to the whole, and is symmetric" {
  expect cumulative.is_sorted()
  expect cumulative[0] == 0
  for step, fraction in cumulative { expect fraction + cumulative[steps - step] == whole }
}

type Nearby = Int where -1500 <= it <= 1500
type Deviation = Int where 1 <= it <= 2000

test "a blur's seconds are all on the map or off it" (
  x: Nearby,
  y: Nearby,
  deviation: Deviation,
  seconds: Seconds,
  seed: u32,
) {
  blur = Blur(small_map, F64(x), F64(y), F64(deviation), seconds, seed)
  expect plain.cells(small_map, [blur]).sum() + blur.seconds_off(small_map) == seconds
}

test "a blur of any size puts nothing on the map outside its first and last cells" (
  grid: Grid,
  at: Point,
  doublings: u8,
) {
  bell = Blur(grid, F64(at.x), F64(at.y), (F64(doublings) / 5.0).exp2(), 1, 0).across
  expect bell.fraction_before(bell.first) == bell.fraction_before(0)
  expect bell.fraction_before(bell.end) == bell.fraction_before(u16(grid.columns))
}

test "a blur on a corner has three quarters of its time off the map" {
  expect Blur(small_map, -500.0, 200.0, 50.0, 4000, 7).seconds_off(small_map) == 3000
}

test "blurs of a few seconds add up to a Gaussian" {
  var rng = random.new(1)
  blurs = List.filled_by(4000, _ => Blur(small_map, 130.0, 610.0, 140.0, 5, u32.wrap(rng.next())))
  for at, seconds in plain.cells(small_map, blurs) {
    expected = 20_000.0 * plain.chance(at % 12 * 100 - 500, 130.0, 140.0)
      * plain.chance(at / 12 * 100 + 200, 610.0, 140.0)
    expect (F64(seconds) - expected).abs() <= 1.0 + 3.0 * expected.sqrt()
  }
}
