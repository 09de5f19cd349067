import ./blur { Blur }
import ./gaps { Fix, Gap }
import ./ground { Point }

test "the queue has exactly the blurs that a plain spread makes" (
  grid: Grid,
  from: Fix,
  step: (i8, i8),
  before: u16,
  seconds: u16,
  after: u16,
  rate: u8,
) {
  start = min(from.time, 1 << 37) + before
  end = start + 3 * Int(seconds) + 1
  place = Point { x: from.place.x / 2, y: from.place.y / 2 }
  gap = Gap {
    from: Fix { time: start - before, place },
    to: Fix { time: end + after, place: Point { x: place.x + step.0, y: place.y + step.1 } },
  }

  (leg, motion) =
    (Leg { gap, start, end }, Motion { fix_error: 2.0, variance_rate: F64(rate) / 7.0 })
  var expected = List<Blur>(), queue = Queue(), next = u32(0)
  motion.spread(leg, grid, edit expected)
  slices = Slices(leg, motion, grid)
  while next < slices.end { next += queue.add(slices, next) }

  expect expected == List.filled_by(queue.count, at => {
    Blur(grid, queue.x[at], queue.y[at], queue.deviation[at], queue.seconds[at], queue.seed[at])
  })
}
