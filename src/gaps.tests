import ./ground { Coordinate, max_meters }
import ./walks { fix }

const walking = Limits { max_seconds: 7200, max_meters_per_hour: 5000 }

fn objection_to(seconds: Instant, x: Coordinate, y: Coordinate) -> Reason? {
  walking.objection(Gap { from: fix(0, 0, 0), to: fix(seconds, x, y) })
}

test objection_to {
  7200, 0, 0        => none
  7201, 0, 0        => :too_long
  3600, 3000, -4000 => none
  3600, 3001, -4000 => :too_fast
  3599, 3000, -4000 => :too_fast
  7201, 99_000, 0   => :too_long
  0, 0, 0           => none
  0, 1, 0           => :too_fast
}

test "a wild fix costs the gap on each side of it, and no others" {
  fixes = [
    fix(0, 0, 0),
    fix(600, 100, 0),
    fix(1200, 50_000, 0),
    fix(1800, 200, 0),
    fix(2000, 250, 0),
  ]
  screening = screen(fixes, walking)
  expect screening.accepted.map(gap => gap.from.time) == [0, 1800]
  expect screening.excluded.map(listed => listed.gap.from.time) == [600, 1200]
}

test "a single fix has no gaps" {
  expect screen([fix(5, 0, 0)], walking) == Screening { accepted: [], excluded: [] }
}

test "the largest limits and distances don't overflow" {
  limits = Limits { max_seconds: u32.max_value(), max_meters_per_hour: 1_000_000_000 }
  from = fix(0, -max_meters, -max_meters)
  expect limits.objection(Gap { from, to: fix(u32.max_value(), max_meters, max_meters) }) is none
  expect limits.objection(Gap { from, to: fix(1, max_meters, max_meters) }) == :too_fast
}
