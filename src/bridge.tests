import random
import ./plain
import ./walks { fix, no_wandering, whole_leg }

const meadow = Grid { west: 0, south: 0, cell_meters: 100, columns: 20, rows: 14 }

fn blurs_of(motion: Motion, gap: Gap) -> List<Blur> {
  walks.blurs_of([whole_leg(gap)], motion, meadow)
}

test "a bridge is as narrow as a fix at its ends, and widest midway" (seconds: u16, rate: u8) {
  motion = Motion { fix_error: 20.0, variance_rate: F64(rate) + 0.5 }
  gap = Gap { from: fix(-1, 0, 0), to: fix(seconds, 500, 0) }
  expect motion.deviation(gap, 0.0) == 20.0 and motion.deviation(gap, 1.0) == 20.0
  widths = List.filled_by(17, step => motion.deviation(gap, F64(step) / 16.0))
  for step in 0..8 {
    expect widths[step] < widths[step + 1] and widths[step] == widths[16 - step]
  }
}

test "the blurs put 97% of the time where the bridge's formula does" {
  rate = each(0.0, 0.5, 6.0, 40.0)
  east = each(0, 900)
  gap = Gap { from: fix(0, 530, 610), to: fix(20_000, 530 + east, 780) }
  expected = plain.seconds_by_formula(gap, meadow, 30, rate)

  var misplaced = 0.0
  for at, seconds in plain.cells(
    meadow,
    blurs_of(Motion { fix_error: 30.0, variance_rate: rate }, gap),
  ) {
    misplaced += (F64(seconds) - expected[at]).abs() / 2.0
  }

  expect misplaced < 0.03 * 20_000.0
}

test "a bridge that's many cells wide still takes only a few blurs" {
  gap = Gap { from: fix(0, 0, 0), to: fix(40_000, 9000, 0) }
  expect blurs_of(Motion { fix_error: 1.0, variance_rate: 2500.0 }, gap).size == 19
}

test "a long rest is cut into blurs that aren't too heavy, and a dash into whole seconds" {
  still = no_wandering(1.0)
  rest = Gap { from: fix(0, 0, 0), to: fix(131_071, 0, 0) }
  expect blurs_of(still, rest).map(blur => blur.seconds) == [43_691, 43_690, 43_690]
  dash = Gap { from: fix(0, 0, 0), to: fix(3, 9000, 0) }
  expect blurs_of(still, dash).map(blur => blur.seconds) == [1, 1, 1]
}

// The answer can't depend on how the gaps are divided among blocks.
fn fitted(gaps: [Gap], fix_error: F64) -> Motion {
  var at_once = Fit(fix_error), in_parts = Fit(fix_error)
  at_once.add(gaps)
  for few in gaps.chunks(gaps.size / 9 + 1) {
    in_parts.add(few)
    in_parts.add([])
  }

  expect in_parts.motion() == at_once.motion()
  at_once.motion()
}

test "the fit finds the rate of a random walk, despite a drift, fix errors and uneven gaps" {
  var rng = random.new(5), time = 0, x = 0.0, y = 0.0, last = fix(0, 0, 0), gaps = List<Gap>()
  for _ in 0..5000 {
    seconds = rng.between(100, 1000)
    time += seconds
    x += rng.normal() * (9.0 * F64(seconds)).sqrt() + F64(seconds)
    y += rng.normal() * (9.0 * F64(seconds)).sqrt()
    next = fix(
      time,
      (x + 30.0 * rng.normal()).to_int_clamped(),
      (y + 30.0 * rng.normal()).to_int_clamped(),
    )
    gaps.push(Gap { from: replace(edit last, next), to: next })
  }

  expect 8.5 < fitted(gaps, 30.0).variance_rate < 9.5
}

test "the fit copes with no gaps, gaps that don't meet and a herd that stands still" {
  expect fitted([], 10.0).variance_rate == 0.0
  first = Gap { from: fix(0, 0, 0), to: fix(100, 0, 100) }
  second = Gap { from: fix(900, 5000, 0), to: fix(1000, 5100, 0) }
  expect fitted([first, second], 10.0).variance_rate == 48.0
  resting = List.filled_by(3, n => Gap { from: fix(n, 7, 7), to: fix(n + 1, 7, 7) })
  expect fitted(resting, 10.0).variance_rate == 0.0
}

// Follows a random walk whose rate is 9, in bursts of `count` fixes that are `apart` seconds apart.
fn bursts(count: Int, apart: Int, pause: Int, fix_error: F64) -> List<Gap> {
  var rng = random.new(count), time = 0, x = 0.0, y = 0.0, last = fix(0, 0, 0)
  List.filled_by(400 * count, n => {
    seconds = if n % count == 0 { pause } else { apart }
    time += seconds
    x += rng.normal() * (9.0 * F64(seconds)).sqrt()
    y += rng.normal() * (9.0 * F64(seconds)).sqrt()
    next = fix(
      time,
      (x + fix_error * rng.normal()).to_int_clamped(),
      (y + fix_error * rng.normal()).to_int_clamped(),
    )
    Gap { from: replace(edit last, next), to: next }
  })
}

// The plan's error of 20 m is a guess, and the collar may be better or worse. Screening drops the
// gaps in a burst whose errors make them too fast.
test "the fit finds the rate of a random walk, however its fixes are bunched" {
  all = bursts(each(1, 2, 3, 12), each(1, 5, 60), each(3600, 14_400), each(3.0, 20.0, 25.0))
  accepted = all.filter(gap => gap.meters() <= 4.0 * F64(gap.seconds()))
  expect 4.5 < fitted(accepted, 20.0).variance_rate < 13.5
}

test "one meeting doesn't decide the rate of many gaps that don't meet" {
  apart = List.filled_by(98, n => Gap { from: fix(900 * n, 0, 0), to: fix(900 * n + 600, 0, 600) })
  rest =
    List.filled_by(2, n => Gap { from: fix(600 * n - 1800, 0, 0), to: fix(600 * n - 1200, 0, 0) })
  expect 290.0 < fitted(rest + apart, 10.0).variance_rate < 300.0
}

test "a track that's all close fixes is fitted from every one" {
  zigzag = List.filled_by(3, n => fix(60 * n, 0, 100 * (n % 2)))
  gaps = List.filled_by(2, n => Gap { from: zigzag[n], to: zigzag[n + 1] })
  expect fitted(gaps, 10.0).variance_rate == (5000.0 - 150.0) / 30.0
}
